// What tapping may do to the hut, at any speed and at any spots.
import ./dials { Dials }
import ./drummer { Drummer, Rhythm, is_under_finger }
import ./runs { sated }
import ./world { World }

type Ticks = Int where 0 <= it <= 240

fn hut_drummer(dials: Dials) -> Drummer { Drummer { world: World(1), dials, is_hut_alone: true } }

test "no tapping keeps the hut from pecking for 40 seconds, whatever the dials" (
  rhythm: Rhythm,
  head_start: Ticks,
  dials: Dials,
) {
  set_time_limit(10m)
  var drummer = hut_drummer(dials)
  drummer.wait(5 * head_start)
  drummer.drum(rhythm, 90 * 60)
}

// Drawn rhythms seldom get every part of this right.
test "the longest wait is two slow crossings with eight strokes each, and is under 40 seconds" {
  var drummer = hut_drummer(sated)
  drummer.tap(0)
  drummer.wait_for(:gulp)
  for _ in 0..6 { drummer.tap(480) }
  drummer.wait_for(:rake)
  drummer.wait(8 * 30 - 1)
  for _ in 0..6 { drummer.tap(0) }
  drummer.wait_for(:peck)
  expect drummer.world.hut.spot == 22 and 30 * 60 < drummer.ticks_since_peck

  // The door snaps shut within a second.
  expect drummer.ticks_since_peck < 39 * 60
}

test "once any tapping stops, the hut pecks at the last tap, in this round or the next" (
  rhythm: Rhythm,
  length: Ticks,
  dials: Dials,
) {
  set_time_limit(10m)
  var drummer = hut_drummer(dials)
  drummer.drum(rhythm, 1 + 7 * length)
  drummer.wait(60 * 60)
  pecks = drummer.pecks.filter(peck => peck.was_offered and peck.taps == drummer.taps)
  expect pecks.size <= 2
  expect pecks.last() is some(peck) and is_under_finger(peck.spot, drummer.last_tap)
}
