// With so few values, generated lists often repeat one.
type Small = Int where -2 <= it <= 5

expect odd_items([]).is_empty()
expect odd_items([7, 3, 7, 1, 7, 3]) == [1, 7]
expect add([1, 2, 5], [2, 3]) == [1, 3, 5]

test "adding two sets keeps what appears an odd number of times in all" (a: [Small], b: [Small]) {
  left: List<Int> = a.map(item => Int(item))
  right: List<Int> = b.map(item => Int(item))
  var expected = List<Int>()
  for item in -2..=5 {
    if (left + right).count(other => other == item) % 2 == 1 { expected.push(item) }
  }

  expect odd_items(left + right) == expected
  expect add(odd_items(left), odd_items(right)) == expected
}
