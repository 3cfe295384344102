// Makes some lines of calls.list with some lines of bins.list.
import bytes { Anywhere, Bytes }
import local/flatwalk { FinalRun, Pool, Tuner, Weights }

type Shape = leaf | tree(Int)
type Nest = core | around(Nest)
Shape is Bytes
Nest is Bytes
data Case is Bytes { name: Text, shape: Shape }

type Heads = Int where 0 <= it <= 30
type Even = Int where it % 2 == 0
type Name = Text where it.size > 0
type Usd = Decimal(2)
type Only = only
Only is Bytes
data Empty is Bytes {}
data Board is Bytes { rows: [[Heads; 8]; 8] }
data Span is Bytes { from: Int, to: Int } where from < to
data Tree is Bytes { label: Char, children: List<Tree> }

%more_types%

fn show<T: Shown>(answer: T) { Console.print("{answer}") }
fn level<Bin: Key + Copy + Owned>(bin: Bin) -> Weights<Bin> { Weights.new(Map.of_pairs([(bin, 0.0)])) }

fn call<Bin: Key + Copy + Owned + Bytes<Anywhere>>(bin: Bin) {
  %calls%
}

fn main() {
  %bins%
}
