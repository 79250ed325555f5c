import ../rules/belongings { Place }
import ./dice { Dice }
import ./indoors
import ./plots { flat_plot }

const nowhere = Body { at: vec2(0, 0) }

fn dig_parlor(edit ground: Ground) {
  while next_rubble(:parlor, ground) is some(cell) { ground.swallow(cell, nowhere) }
}

fn with_samovar_displayed() -> Belongings {
  var dice = Dice(1)
  var all = indoors.furnish(edit dice)
  for place in [Place.airborne, :buried, :towed(0), :displayed(0)] {
    expect all.send(0, place, Body { at: niches[0].place() })
  }

  all
}

fn surveyed(ground: Ground) -> List<State> {
  var household = Household()
  for _ in 0..2 { household.survey(ground, with_samovar_displayed()) }
  household.states
}

test "a room is ready once it's dug, and if its roof is dry the worms try the next" {
  var ground = flat_plot(100)
  expect surveyed(ground) == [:blocked, :unbegun, :unbegun, :unbegun]
  dig_parlor(edit ground)
  expect surveyed(ground) == [:ready, :unbegun, :unbegun, :unbegun]
  expect surveyed(flat_plot(0)) == [:unsafe, :unsafe, :unbegun, :unbegun]
}

test "the samovar stands until the roof is dug away" {
  var ground = flat_plot(100), all = with_samovar_displayed()
  dig_parlor(edit ground)
  keep_house(edit all, ground)
  expect things_in(:parlor, all) == 1 and things_in(:bedroom, all) == 0

  for cell in land.cells_within(vec2(290, 160), 20) { ground.swallow(cell, nowhere) }
  keep_house(edit all, ground)
  expect all.things[0].place == :airborne
}

test "the samovar is buried if its room fills up" {
  var all = with_samovar_displayed()
  keep_house(edit all, flat_plot(100))
  expect all.things[0].place == :buried
}
