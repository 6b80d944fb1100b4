test "loops combine by keeping the edges that appear an odd number of times" {
  expect combine([]).is_empty()
  expect combine([[4, 0, 1], [2, 3, 4]]) == [0, 1, 2, 3]
  expect combine([[0, 1], [0, 2], [0, 3]]) == [0, 1, 2, 3]
  expect combine([[0, 1], [1, 0]]).is_empty()
}
