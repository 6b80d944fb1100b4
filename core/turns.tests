test "a ring that's alone in crossing a witness goes after the rest" {
  expect cheap_order([[1, 2], [0], [2, 3], [0, 1]], 4) == [1, 3, 0, 2]
}

test "rings that share all their witnesses each get a turn too" {
  expect cheap_order([[0, 1], [1, 2], [0, 2]], 4).sorted() == [0, 1, 2]
}
