type Bin = Char

const a: Bin = 'a'
const b: Bin = 'b'
const x: Bin = 'x'
