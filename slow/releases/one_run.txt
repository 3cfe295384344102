// Pools one final run. A file in bins/ declares the type `Bin`, and the bin `a`.
import local/flatwalk { FinalRun, Pool, Weights }

%bin%

fn main() {
  var run = FinalRun<Bin>.new(Weights.new(Map()), a)
  _ = run.propose(a, 0.5)
  Console.print("{Pool.new([run]).visits(a)}")
}
