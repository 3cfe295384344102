type Bin = Int where it >= 0

const a: Bin = 1
const b: Bin = 0
const x: Bin = 1000
