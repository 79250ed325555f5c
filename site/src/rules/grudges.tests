// The counts are for the parlor, the bedroom, the ballroom and the bathroom.

test "she goes for the fullest room, and next for the leftmost of those that she has left alone" {
  var grudges = Grudges()
  expect grudges.choose([9, 16, 21, 16]) == :ballroom
  expect grudges.choose([each(9, 15), 16, 22, 16]) == :bathroom
}

test "full rooms take turns" {
  var grudges = Grudges()
  rooms = List.filled_by(6, _ => grudges.choose([10, 19, 22, 18]))
  expect rooms == [:ballroom, :bedroom, :bathroom, :parlor, :ballroom, :bedroom]
}

test "a room with ten goes before a barer one, however lately she was there" {
  var grudges = Grudges()
  for _ in 0..2 { expect grudges.choose([9, 10, 9, 9]) == :bedroom }
}

test "if no room has ten, it's the fullest and then the leftmost, wherever she has been" {
  var grudges = Grudges()
  for _ in 0..2 { expect grudges.choose([9, 9, 9, 8]) == :bedroom }
  expect grudges.choose([0, 0, 1, 0]) == :ballroom
  expect grudges.choose([0, 0, 0, 0]) is none
}
