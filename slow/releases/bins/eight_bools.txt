data Bin { items: [Bool; 8] }

const a: Bin = Bin { items: [false; 8] }
const b: Bin = Bin { items: [true; 8] }
const x: Bin = Bin { items: [true, false, false, false, false, false, false, false] }
