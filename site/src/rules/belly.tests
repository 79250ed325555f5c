test "a worm escapes after seven seconds, even if it's pecked at all the while" {
  var belly = Belly()
  for _ in 1..420 {
    belly.swallow(3)
    expect belly.tick().is_empty() and belly.holds(3)
  }

  expect belly.tick() == [3]
  expect not belly.holds(3)
}
