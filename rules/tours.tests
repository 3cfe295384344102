fn longest_tour(bin_count: Int, visits: [Size]) -> Size {
  var tours = Tours.new()
  for _ in 1..bin_count { tours.add_bin() }
  for bin in visits { tours.add_visit(bin) }
  tours.longest
}

test "a tour ends when every bin has had a visit, in any order" {
  expect longest_tour(3, []) == 0
  expect longest_tour(1, [0, 0, 0]) == 1
  expect longest_tour(3, [0, 1, 2, 2, 0, 1]) == 3
}

test "short tours don't hide an earlier long one" {
  expect longest_tour(3, [0, 1, 0, 1, 2, 0, 1, 2, 0, 1, 2]) == 5
}

test "a tour counts before it ends" { expect longest_tour(2, [0, 1, 0, 0, 0, 0]) == 4 }

test "a new bin joins the tour that's under way" {
  var tours = Tours.new()
  tours.add_bin()
  tours.add_visit(0)
  tours.add_bin()
  for bin in [1, 2, 0, 1] { tours.add_visit(bin) }
  expect tours.longest == 3
}

test "a drop forgets the longest tour and the one that's under way" {
  var tours = Tours.new()
  for _ in 0..2 { tours.add_bin() }
  for bin in [0, 0, 0, 1, 2, 0] { tours.add_visit(bin) }
  tours.drop_bin()
  expect tours.longest == 0
  for bin in [1, 1, 0, 0, 1] { tours.add_visit(bin) }
  expect tours.longest == 3 and tours.length == 0
}
