// How a peck comes to be lucky, and scoops belongings back inside.
import ../rules/belongings { Belongings }
import ../rules/floor_plan { room_size }
import ./dice { Dice }
import ./hut { Hut }
import ./land { tick }
import ./manners { Aim }
import ./pecking

pub type Luck { odds: F32 = 0, pub readonly seconds_since_scoop: F32 = 60 }

pub fn Luck.new() -> Luck { Luck {} }

pub fn Luck.step(edit self) { @seconds_since_scoop += tick }

// A raid's luck is all saved for when it has broken through the roof.
pub fn Luck.begin_raid(edit self) { @odds = 0 }

// Returns whether this peck has scooped anything up. Each adds to the odds of a lucky one, so the
// hut is never unlucky for long.
pub fn Luck.try_scoop(
  edit self,
  aim: Aim,
  hut: Hut,
  edit belongings: Belongings,
  edit dice: Dice,
) -> Bool {
  @odds += odds_per_peck(aim, hut.beak().y)
  is_lucky = dice.chance(@odds) and pecking.scoop(hut, edit belongings) > 0
  if is_lucky { (@odds, @seconds_since_scoop) = (0, 0) }
  is_lucky
}

fn odds_per_peck(aim: Aim, depth: F32) -> F32 {
  match aim {
    :worm | :heap => 0.3
    :offer | :strays => 0.6
    :raid(room) => if depth > room.y - room_size.y + 5 { 1 } else { 0 }
  }
}
