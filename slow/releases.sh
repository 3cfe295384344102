#!/bin/bash
# Releases programs that use this package, each in a new project, by the steps in README.md. It takes
# several minutes. The programs in releases/ end in .txt, since they only compile in such a project.
source "$(dirname "$0")/../test/helpers/projects.sh"

given=$package/slow/releases

# Writes the release to out/main, and an ordinary build to tmp/main.
release() {
  quietly stet release
  quietly stet build

  # A release that needs one of the package's claims may fail with another type of bin.
  quietly stet prove -v
  if grep '^deps/' "$work/log"; then
    echo "This release needed those claims of the package's."
    exit 1
  fi
}

# Both builds have to print the standard input.
expect_output() {
  cat > expected
  out/main | diff expected -
  tmp/main | diff expected -
}

new_project coins < <(example coins)
release
expect_output <<< "0.95 in a billion"

new_project job < <(example job)
quietly stet needs src/main.stet --fix
quietly stet accept
release
run_job out/main 1 > printed
sed -n '1p;$p' printed | diff - <(printf '%s in a billion\n' "4: 1.01 ± 0.04" "12: 0.95 ± 0.03")
mv job.bin finished.bin
run_job tmp/main 1 | diff printed -
cmp finished.bin job.bin

# An ordinary build wrote these files, with the first version of the package that could save.
# Their tuner is settled and never saved again, so they end as that version's own job did.
for runs in 2 6; do
  cp "$given/job_after_$runs.bin" job.bin
  run_job out/main $((runs + 1)) | tail -n 1 | diff - <(echo "12: 0.95 ± 0.03 in a billion")
  cmp "$given/job_after_12.bin" job.bin
done

new_project tuning < "$given/tuning.txt"
quietly stet accept
release
for _ in numbers texts variants records; do
  echo "4 proposals, step 0.5, tour 3"
  echo "2 visits, 0 in the test, penalty 2, share 0.5"
  echo "2 visits, 0 in the test, penalty 2, share 0.5"
  echo "the random number must be from 0 to 1: still 4 proposals"
  echo "the save is shorter than it should be"
  echo "dropped (false, true, false): 1 bin, 4 proposals, step 0.5, tour 0"
done | expect_output

new_project pooling < "$given/pooling.txt"
release
expect_output <<END
16 proposals
a: share 0.500000000000, error 0.500000000000
b: share 0.500000000000, error 0.500000000000
END

# Releases two programs that pool, with the type of bin that $2 declares and the bins $3 to $5.
release_pooling() {
  new_project "$1" < <(cat "$given/one_run.txt" - <<< "$2"; echo "const a: Bin = $3")
  release
  expect_output <<< 1

  new_project "$1_job" < <(
    cat "$given/whole_job.txt" - <<< "${2/data Bin/data Bin is Bytes}"
    printf 'const %s: Bin = %s\n' a "$3" b "$4" x "$5"
  )
  quietly stet accept
  release
  expect_output <<END
dropped: true
8 proposals
log weight 0, 4 visits, share 0.5, error 0.5
log weight 0, 4 visits, share 0.5, error 0.5
END
}

# The same, for a record whose one field has the type $2.
release_pooling_records() {
  release_pooling "$1" "data Bin { items: $2 }" \
    "Bin { items: $3 }" "Bin { items: $4 }" "Bin { items: $5 }"
}

release_pooling heads 'type Bin = Int where 0 <= it <= 30' 1 0 30
release_pooling from_zero 'type Bin = Int where it >= 0' 1 0 1000
release_pooling characters 'type Bin = Char' "'a'" "'b'" "'x'"
release_pooling_records three_numbers '[Int; 3]' '[0, 1, 2]' '[0, 1, 3]' '[2, 1, 0]'
release_pooling_records four_bytes '[u8; 4]' '[0, 1, 2, 3]' '[0, 1, 2, 4]' '[255; 4]'
release_pooling_records eight_bools '[Bool; 8]' '[false; 8]' '[true; 8]' \
  '[true, false, false, false, false, false, false, false]'
release_pooling_records two_texts '[Text; 2]' '["a", "b"]' '["b", "a"]' '["", "x"]'

# A claim in the program mustn't make a difference, even if it has nothing to do with the package.
release_pooling own_claim 'type Bin = Int where it % 2 == 0

pub fn half(n: Size) -> Int {
  claim result <= n

  n / 2
}' 2 0 4

# Releases a program that makes the calls $2 for each bin after that.
release_calls() {
  new_project "$1" <<END
import bytes { Anywhere, Bytes }
import local/flatwalk { FinalRun, Pool, Tuner, Weights }

type Shape = leaf | tree(Int)
type Nest = core | around(Nest)
Shape is Bytes
Nest is Bytes
data Case is Bytes { name: Text, shape: Shape }

type Heads = Int where 0 <= it <= 30
type Even = Int where it % 2 == 0
type Name = Text where it.size > 0
type Usd = Decimal(2)
type Only = only
Only is Bytes
data Empty is Bytes {}
data Board is Bytes { rows: [[Heads; 8]; 8] }
data Span is Bytes { from: Int, to: Int } where from < to
data Tree is Bytes { label: Char, children: List<Tree> }

fn show<T: Shown>(answer: T) { Console.print("{answer}") }
fn level<Bin: Key + Copy + Owned>(bin: Bin) -> Weights<Bin> { Weights.new(Map.of_pairs([(bin, 0.0)])) }

fn call<Bin: Key + Copy + Owned + Bytes<Anywhere>>(bin: Bin) {
$(sed 's/^/  /' <<< "$2")
}

fn main() {
$(printf '  call(%s)\n' "${@:3}")
}
END
  quietly stet check --fix  # This drops the imports that these calls don't need.
  quietly stet accept
  release
  tmp/main | expect_output
}

# Each line of calls.txt alone, with the kinds of bin in turn, and then all of them with every kind.
bins=(1 'u8(1)' 'copy "a"' 'Shape.leaf' 'Nest.core' 'Case { name: "a", shape: :leaf }')
mapfile -t calls < "$given/calls.txt"
for at in "${!calls[@]}"; do
  release_calls "call_$((at + 1))" "${calls[at]}" "${bins[at % ${#bins[@]}]}"
done

bins+=(
  'Heads(1)' 'Even(2)' 'Name("a")' 'Usd(1)' "Char('a')" true '()' 1s 'i128(1)' 'Only.only'
  'Empty {}' 'Board { rows: [[1; 8]; 8] }' 'Span { from: 1, to: 2 }'
  "Tree { label: 'a', children: [] }" 'Heads.of(1)' '(Heads(1), [true; 8])' 'List<Board>()'
  'Box.of(1)' 'Frozen.of(1)'
)
release_calls every_call "$(cat "$given/calls.txt")" "${bins[@]}"

# The same again, once the program has a claim: one more bin is a record that has one.
cat >> src/main.stet <<END

type Sorted is Bytes { low: Int, high: Int }
  claim @low <= @high
END
sed -i 's/^fn main() {$/&\n  call(Sorted { low: 1, high: 2 })/' src/main.stet
quietly stet accept
release
tmp/main | expect_output

echo "Every program was released, and gave the right answers."
