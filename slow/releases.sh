#!/bin/bash
# Releases programs that use this package, each in a new project, by the steps in GUIDE.md. It takes
# several minutes. Apart from the examples, each program is a file NAME.txt in releases/, since it
# only compiles in such a project. NAME.out is what it has to print.
source "$(dirname "$0")/../test/helpers/examples.sh"

given=$package/slow/releases
work=$(mktemp -d)
trap 'rm -rf "$work"' EXIT

# Enters a new project called $1, whose program is the standard input.
new_project() {
  echo "$1"
  quietly stet new "$work/$1" tool empty
  cd "$work/$1"
  cat > src/main.stet
  quietly stet add "$package" local/flatwalk
}

# Prints the program $1. Each later argument HOLE=TEXT fills its %HOLE%, and other holes stay empty.
program() {
  local text filling
  text=$(< "$given/$1.txt")
  for filling in "${@:2}"; do text=${text/"%${filling%%=*}%"/"${filling#*=}"}; done
  sed -E 's/%[a-z_]+%//' <<< "$text"
}

# Writes the release to out/main, and an ordinary build to tmp/main.
release() {
  quietly stet release
  quietly stet build

  # A release that needs one of the package's claims may fail with another type of bin.
  quietly stet prove -v
  if grep '^deps/' "$work/log"; then
    echo "This release needed those claims of the package's."
    exit 1
  fi
}

# Both builds have to print the standard input.
expect_output() {
  cat > expected
  out/main | diff expected -
  tmp/main | diff expected -
}

release_examples() {
  new_project coins < <(example coins)
  release
  expect_output <<< "0.95 in a billion"

  new_project job < <(example job)
  quietly stet needs src/main.stet --fix
  quietly stet accept
  release
  run_job out/main 1 > printed
  sed -n '1p;$p' printed | diff - <(printf '%s in a billion\n' "4: 1.01 ± 0.04" "12: 0.95 ± 0.03")
  mv job.bin finished.bin
  run_job tmp/main 1 | diff printed -
  cmp finished.bin job.bin

  # An ordinary build wrote these files, with the first version of the package that could save.
  # Their tuner is settled and never saved again, so they end as that version's own job did.
  for runs in 2 6; do
    cp "$given/old_jobs/job_after_$runs.bin" job.bin
    run_job out/main $((runs + 1)) | tail -n 1 | diff - <(echo "12: 0.95 ± 0.03 in a billion")
    cmp "$given/old_jobs/job_after_12.bin" job.bin
  done
}

release_tuning_and_pooling() {
  new_project tuning < <(program tuning)
  quietly stet accept
  release
  expect_output < "$given/tuning.out"

  new_project pooling < <(program pooling)
  release
  expect_output < "$given/pooling.out"
}

# Releases two programs that pool, with the type of bin in the file $1. Only the second saves.
release_with_bin() {
  local name saving=
  name=$(basename "$1" .txt)
  new_project "$name" < <(program one_run bin="$(< "$1")")
  release
  expect_output < "$given/one_run.out"

  if grep -q '^data Bin' "$1"; then saving="Bin is Bytes"; fi
  new_project "${name}_job" < <(program whole_job bin="$(< "$1")" saving="$saving")
  quietly stet accept
  release
  expect_output < "$given/whole_job.out"
}

# Releases calls.txt as the project $1, with its holes filled by the later arguments.
release_calls() {
  new_project "$1" < <(program calls "${@:2}")
  quietly stet check --fix  # This drops the imports that these calls don't need.
  quietly stet accept
  release
  tmp/main | expect_output
}

release_examples
release_tuning_and_pooling
for file in "$given"/bins/*.txt; do release_with_bin "$file"; done

# Each call alone, with the first six bins in turn.
mapfile -t calls < "$given/calls.list"
mapfile -t bins < "$given/bins.list"
for at in "${!calls[@]}"; do
  release_calls "call_$((at + 1))" calls="${calls[at]}" bins="${bins[at % 6]}"
done

# All of them with every bin, and then with one more, which gives the program a claim.
every_call=$(printf '%s\n  ' "${calls[@]}")
every_bin=$(printf '%s\n  ' "${bins[@]}")
release_calls every_call calls="$every_call" bins="$every_bin"
release_calls every_call_with_claim calls="$every_call" \
  more_types="$(< "$given/claimed_bin.txt")" bins="${every_bin}call(Sorted { low: 1, high: 2 })"

echo "Every program was released, and gave the right answers."
