16 proposals
a: share 0.500000000000, error 0.500000000000
b: share 0.500000000000, error 0.500000000000
