// Plain pieces of ground for the other tests to dig in.
import ../rules/grain { Grain, Wetness }
import ./dice { Dice }
import ./ground { Ground }

// Level loam, whose top is in row 150.
pub fn flat_plot(wetness: Wetness) -> Ground {
  Ground((_, y) => if y >= 150 { Grain { soil: :loam, wetness } } else { none })
}

pub fn settle(edit ground: Ground, ticks: Int) {
  var dice = Dice(1)
  for _ in 0..ticks { ground.step(edit dice) }
}
