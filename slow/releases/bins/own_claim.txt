// A claim in the program mustn't make a difference, even if it has nothing to do with the package.
pub fn half(n: Size) -> Int {
  claim result <= n

  n / 2
}

type Bin = Int where it % 2 == 0

const a: Bin = 2
const b: Bin = 0
const x: Bin = 4
