test "numbers that a gap has covered are dropped, even from the middle of a range" {
  var noted = NotedNumbers()
  for number in [1, 3, 4, 5, 8] { noted.add(number) }
  expect noted.take_from(4) == NumberRange { from: 4, to: 5 }
  expect noted.take_from(9) is none and noted.is_empty()
}
