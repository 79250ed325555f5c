// Baba Yaga, who hangs on to the stove and has opinions.
import shading { clamp, mix, saturate }
import ./chimney { Chimney }
import ./hut { Hut }
import ./land { tick, ticks_per_second }

const remark_ticks = 3 * ticks_per_second
pub const celebration_seconds = 9
const cough_ticks = 54
const ticks_between_coughs = 5 * ticks_per_second

// She speaks up only if it's been at least `patience` seconds since she last began to.
pub table Occasion | patience: Int {
  spill            | 11
  worm             | 7
  scoop            | 5
  raid             | 0
  tap              | 3
  nap              | 20
  smoke            | 9
  nothing_to_fetch | 0
  setting_out      | 0
  search           | 7
  dig              | 4
  sweep            | 5
  homeward         | 4
  homecoming       | 0
  triumph          | 0
}

fn remarks_on(occasion: Occasion) -> List<Text> {
  match occasion {
    :spill => [
      "Not the beans!",
      "Shut that door!",
      "Those were my good spoons!",
      "Three hundred years of buttons!",
      "I could have had a cottage. On the ground.",
    ]
    :worm => [
      "Wipe your feet! Oh. You haven't any.",
      "Chimney's on the left. Go.",
      "You don't even have a stomach!",
      "You again?",
    ]
    :scoop => ["Ha! Mine!", "Now who's going to wash all that?", "Good hut. Now keep it shut."]
    :raid => [
      "Is that wallpaper? Dig, you henhouse!",
      "They live better than I do! Dig!",
      "Thieves! After them!",
    ]
    :tap => ["Don't encourage it!", "I saw that, dearie.", "Tap once more and you're soup."]
    :nap => ["Peace at last.", "Nobody say the word worm."]
    :smoke => [
      "Khe, khe! Who shut that lid?",
      "I'm a witch, not a kipper!",
      "Cat? Khe! Is that you, or the smoke?",
      "A wet stove or a smoked granny. Some choice!",
    ]
    :nothing_to_fetch => ["There's nothing to fetch. I've counted twice."]
    :setting_out => [
      "That does it! Where's my pestle?",
      "Mind the stove, cat. I'm going out.",
      "If you want a thing done, take the mortar.",
    ]
    :search => [
      "I smell my spoons!",
      "Here, little beans. Come to granny.",
      "Mine. Mine. Also mine.",
    ]
    :dig => ["Knock, knock!", "Ready or not, worms!", "This is how I do the peppercorns."]
    :sweep => ["Nobody saw a thing.", "A lady leaves no tracks.", "Even out here, it's housework."]
    :homeward => ["Hut! Stand still, you fowl!", "Now where did I leave the house?"]
    :homecoming => ["I'm back. Did anyone sweep?", "Soot in my kerchief, again."]
    :triumph => ["Every last bean! Dance, cat, dance!", "All of it! Mine! Nobody move!"]
  }
}

// `swing` is the angle at which she hangs, from 0 when she's standing to about 1.4 when her feet
// point at the door. `temper` goes from 0 to 1.
pub type Witch {
  pub readonly swing: F32 = 0,
  pub readonly temper: F32 = 0,
  swing_speed: F32 = 0,
  words: Text = "",
  ticks_since_speaking: Int = 60 * ticks_per_second,
  ticks_since_triumph: Int = celebration_seconds * ticks_per_second,
  ticks_since_cough: Int = ticks_between_coughs,
  times_spoken: List<Int> = List.filled(Occasion.all.size, 0),
}

pub fn Witch.new() -> Witch { Witch {} }

pub fn Witch.remark(self) -> Text? {
  if @ticks_since_speaking < remark_ticks { @words } else { none }
}

// The seconds since she began to celebrate, for as long as that lasts.
pub fn Witch.celebration(self) -> F32? {
  if @ticks_since_triumph < celebration_seconds * ticks_per_second {
    F32(@ticks_since_triumph) * tick
  } else {
    none
  }
}

pub fn Witch.celebrate(edit self) {
  @ticks_since_triumph = 0
  @notice(:triumph)
}

// How far through a fit of coughing she is, from 0 to 1, for as long as that lasts.
pub fn Witch.cough(self) -> F32? {
  if @ticks_since_cough < cough_ticks { F32(@ticks_since_cough) / cough_ticks } else { none }
}

// While she's at home, she remarks on what the hut is doing, and coughs in its smoke.
pub fn Witch.look_around(edit self, hut: Hut, chimney: Chimney) {
  if hut.act == :tip { @notice(:spill) }
  if chimney.is_haze_half_thick() {
    if @ticks_since_cough >= ticks_between_coughs { @ticks_since_cough = 0 }

    // There's no call to complain of smoke that's already clearing.
    if chimney.lid.is_shut() { @notice(:smoke) }
  }

  if hut.is_dozing() { @notice(:nap) }
}

pub fn Witch.notice(edit self, occasion: Occasion) {
  if @ticks_since_speaking < occasion.patience * ticks_per_second { return }
  remarks = remarks_on(occasion)
  @words = remarks[@times_spoken[Int(occasion)] % remarks.size]
  @times_spoken[Int(occasion)] += 1
  @ticks_since_speaking = 0
}

// `share_lost` is how much of what she owns is out of doors, from 0 to 1.
pub fn Witch.step(edit self, hut: Hut, share_lost: F32) {
  @ticks_since_speaking += 1
  @ticks_since_triumph += 1
  @ticks_since_cough += 1
  lurch = hut.to_inside_direction(hut.acceleration).x / 1500
  hanging = clamp(hut.tilt * 2, -0.15, 1.35) - clamp(lurch, -0.3, 0.3)
  @swing_speed += ((hanging - @swing) * 70 - @swing_speed * 8) * tick
  @swing += @swing_speed * tick
  @temper = mix(@temper, saturate(share_lost * 0.8 + @swing * 0.5), 0.04)
}
