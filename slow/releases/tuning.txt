// With each kind of bin, it tunes, saves, loads, tries a bad number and a damaged save, and drops.
import bytes { Anywhere, Bytes }
import local/flatwalk { Options, Tuner }

type Shape = leaf | tree(Int)
Shape is Bytes
data Case is Bytes { name: Text, shape: Shape }

fn report<Bin: Key + Copy + Owned + Bytes<Anywhere>>(a: Bin, b: Bin) {
  var tuner = Tuner.new(a, Options { min_visits: 2 })
  tuner.add_bin(b)
  for to in [a, a, b] { _ = tuner.propose(to, 0.0) }
  tuner = Tuner<Bin>.load(tuner.save())
  _ = tuner.propose(b, 0.0)
  Console.print("{tuner.proposals} proposals, step {tuner.step()}, tour {tuner.longest_tour()}")
  for bin, estimate in tuner.estimates() {
    visits = "{tuner.visits(bin)} visits, {tuner.test_visits(bin)} in the test"
    Console.print("{visits}, penalty {tuner.penalty(bin) else -1.0}, share {estimate.share}")
  }

  _ = tuner.propose(a, 1.5) catch e { Console.print("{e}: still {tuner.proposals} proposals") }
  var save = tuner.save()
  _ = save.pop()
  _ = Tuner<Bin>.load(save) catch e { Console.print("{e}") }

  dropped = (tuner.drop_bin(b), tuner.drop_bin(a), tuner.drop_bin(a))
  tuner = Tuner<Bin>.load(tuner.save())
  counts = "{tuner.bins().size} bin, {tuner.proposals} proposals"
  Console.print("dropped {dropped}: {counts}, step {tuner.step()}, tour {tuner.longest_tour()}")
}

fn main() {
  report(1, 2)
  report<Text>("a", "b")
  report(Shape.leaf, Shape.tree(1))
  report(Case { name: "a", shape: :leaf }, Case { name: "a", shape: :tree(1) })
}
