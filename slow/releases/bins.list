call(1)
call(u8(1))
call(copy "a")
call(Shape.leaf)
call(Nest.core)
call(Case { name: "a", shape: :leaf })
call(Heads(1))
call(Even(2))
call(Name("a"))
call(Usd(1))
call(Char('a'))
call(true)
call(())
call(1s)
call(i128(1))
call(Only.only)
call(Empty {})
call(Board { rows: [[1; 8]; 8] })
call(Span { from: 1, to: 2 })
call(Tree { label: 'a', children: [] })
call(Heads.of(1))
call((Heads(1), [true; 8]))
call(List<Board>())
call(Box.of(1))
call(Frozen.of(1))
