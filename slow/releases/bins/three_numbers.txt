data Bin { items: [Int; 3] }

const a: Bin = Bin { items: [0, 1, 2] }
const b: Bin = Bin { items: [0, 1, 3] }
const x: Bin = Bin { items: [2, 1, 0] }
