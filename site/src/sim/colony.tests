import ../rules/grain { Grain }
import ./indoors
import ./outdoors
import ./plots { flat_plot }
import ./props { bury }

pub fn hollow_out(edit colony: Colony, room: Room, edit ground: Ground, edit dice: Dice) {
  while next_rubble(room, ground) is some(cell) {
    colony.burrow.hollow_out(cell, edit ground, edit dice)
  }
}

// Worms with no hut to bother them.
type Wormery { colony: Colony, ground: Ground, belongings: Belongings, dice: Dice }

fn Wormery.new() -> Wormery { Wormery.dug_in(flat_plot(100)) }

fn Wormery.dug_in(take ground: Ground) -> Wormery {
  var dice = Dice(1)
  colony = Colony(200, edit ground, edit dice)
  all = indoors.furnish(edit dice)
  Wormery { colony, ground, belongings: all, dice }
}

fn Wormery.step(edit self, rain: Percent) {
  @colony.step(rain, edit @ground, edit @belongings, edit @dice)
  @ground.step(edit @dice)
}

test "a worm tows a stray samovar behind it, and stands it in the parlor" {
  var wormery = Wormery(), ticks_towed = 0
  bury(edit wormery.belongings, 0, wormery.ground.surface_at(170))
  for _ in 0..40 * 60 {
    wormery.step(0)
    samovar = wormery.belongings.things[0]
    if samovar.place is :towed(worm) {
      ticks_towed += 1
      expect (samovar.body.at - wormery.colony.worms[worm].head()).length() < 26
    }
  }

  expect ticks_towed > 5 * 60
  expect wormery.belongings.things[0].place == :displayed(0)
  expect (wormery.belongings.things[0].body.at - vec2(290, 193.5)).length() < 0.1
}

test "a worm gives up at once on a thing that has gone into the mortar" {
  var wormery = Wormery()
  body = Body { at: wormery.ground.surface_at(170) }
  bury(edit wormery.belongings, 0, body.at)
  while not wormery.colony.worms.any(worm => worm.errand is :fetch(_)) { wormery.step(0) }

  expect wormery.belongings.load_mortar(0, body)
  wormery.step(0)
  expect wormery.colony.worms.all(worm => worm.job() is none)
}

test "a deep thing that has no niche to go to is carried back up" {
  var wormery = Wormery()
  clock = 3  // It belongs in the ballroom, which hasn't been dug.
  bury(edit wormery.belongings, clock, vec2(260, 230))
  for _ in 0..40 * 60 { wormery.step(0) }
  expect wormery.belongings.things[clock].place == :buried
  expect wormery.belongings.things[clock].body.at.y < 165
}

type Column = Int where 10 <= it <= 470
type DeepRow = Int where 186 <= it <= 236
type HalfWidth = Int where 0 <= it <= 30
type Steepness = Int where 1 <= it <= 9

// A pit in level ground. Its sides drop `steepness` rows in each column.
data Pit { middle: Column, floor: DeepRow, half_width: HalfWidth, steepness: Steepness }

fn Pit.top_at(self, x: Int) -> Int {
  max(@floor - max((x - @middle).abs() - @half_width, 0) * @steepness, 150)
}

// The hut only goes after things that lie above row 185.
fn expect_carried_up(pit: Pit, from: Vec2) {
  var wormery = Wormery.dug_in(Ground((x, y) => {
    if y >= pit.top_at(x) { Grain { soil: :loam, wetness: 100 } } else { none }
  }))

  teacup = 1  // It belongs in the bathroom, which is dug last.
  expect wormery.belongings.send(teacup, :airborne, Body { at: from })
  var ticks_at_rest = 0
  for _ in 0..60 * 60 {
    outdoors.step(edit wormery.belongings, wormery.ground)
    wormery.step(0)
    thing = wormery.belongings.things[teacup]
    ticks_at_rest += Int(thing.place == :buried and thing.body.at.y < 185)
  }

  // A passing worm may knock it loose again, so the last tick alone would prove nothing.
  expect ticks_at_rest > 5 * 60
}

test "a thing that lies at the bottom of a deep pit is carried out of it" {
  expect_carried_up(Pit { middle: 240, floor: 200, half_width: 0, steepness: 1 }, vec2(240, 190))
}

test "a worm doesn't leave a thing behind because its own tunnel has loosened it" {
  expect_carried_up(Pit { middle: 11, floor: 186, half_width: 0, steepness: 1 }, vec2(458, 186))
}

test "clutter isn't left to fall back down the shaft that it came up" {
  expect_carried_up(Pit { middle: 121, floor: 186, half_width: 0, steepness: 1 }, vec2(121, 186))
}

test "a deep thing ends up where the hut can get it, wherever the ground has been dug away" (
  pit: Pit,
  x: Column,
  y: DeepRow,
) {
  set_time_limit(10m)
  expect_carried_up(pit, vec2(F32(each(pit.middle, x)), F32(y)))
}

// How many worms are at the surface, summed over each tick of a minute.
fn time_at_surface(rain: Percent) -> Int {
  var wormery = Wormery(), total = 0
  for _ in 0..60 * 60 {
    wormery.step(rain)
    total += wormery.colony.worms.count(
      worm => worm.head().y < wormery.ground.surface_at(worm.head().x).y
    )
  }

  total
}

test "rain brings the worms up" { expect time_at_surface(100) > 5 * time_at_surface(0) }
