data Bin { items: [u8; 4] }

const a: Bin = Bin { items: [0, 1, 2, 3] }
const b: Bin = Bin { items: [0, 1, 2, 4] }
const x: Bin = Bin { items: [255; 4] }
