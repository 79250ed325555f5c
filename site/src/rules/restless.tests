test "cells take one turn each, from the lowest up, and a latecomer waits for the next round" {
  var restless = Restless(10), turns = List<Int>()
  for cell in [3, 7, 3, 1] { restless.add(cell) }
  restless.begin_round()
  restless.add(9)
  while restless.due.last() is some(cell) {
    turns.push(cell)
    restless.cross_off()
  }

  expect turns == [7, 3, 1]
  restless.add(3)
  restless.begin_round()
  expect restless.due == [3, 9]
}
