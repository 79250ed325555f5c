import ./dials { Dials }
import ./plots { flat_plot }

pub fn is_about_smoke(words: Str) -> Bool { remarks_on(:smoke).any(remark => remark == words) }

test "she doesn't interrupt herself, falls silent, and has something new to say next time" {
  hut = Hut(240, flat_plot(100))
  var witch = Witch()
  witch.notice(:spill)
  witch.notice(:worm)
  expect witch.remark() == "Not the beans!"

  for _ in 0..11 * 60 { witch.step(hut, 0) }
  expect witch.remark() is none
  witch.notice(:spill)
  expect witch.remark() == "Shut that door!"
}

test "a peck sweeps her off her feet, and she doesn't like it" {
  ground = flat_plot(100)
  var hut = Hut(240, ground), witch = Witch()
  hut.go_for(260, 1)
  while not hut.is_snapping() {
    hut.step(ground, Dials {})
    witch.step(hut, 0)
  }

  expect witch.swing > 0.8 and witch.temper > 0.4
}
