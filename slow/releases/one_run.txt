// Pools one final run. slow/releases.sh adds the type `Bin`, and the bin `a`.
import local/flatwalk { FinalRun, Pool, Weights }

fn main() {
  var run = FinalRun<Bin>.new(Weights.new(Map()), a)
  _ = run.propose(a, 0.5)
  Console.print("{Pool.new([run]).visits(a)}")
}
