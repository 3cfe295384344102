data Bin { items: [Text; 2] }

const a: Bin = Bin { items: ["a", "b"] }
const b: Bin = Bin { items: ["b", "a"] }
const x: Bin = Bin { items: ["", "x"] }
