type Bin = Int where 0 <= it <= 30

const a: Bin = 1
const b: Bin = 0
const x: Bin = 30
