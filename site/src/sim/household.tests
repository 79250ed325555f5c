import ./plots { dig_out, flat_plot }
import ./props { all_indoors, display }

const parlor_cells = room_cells[Int(Room.parlor)]

// The samovar's niche is the parlor's first.
fn with_samovar_in_parlor() -> Belongings {
  var all = all_indoors()
  display(edit all, :parlor, count: 1)
  all
}

fn surveyed(ground: Ground) -> List<State> {
  var household = Household()
  for _ in 0..2 { household.survey(ground, with_samovar_in_parlor()) }
  household.states
}

test "a room is ready once it's dug, and if its roof is dry the worms try the next" {
  var ground = flat_plot(100)
  expect surveyed(ground) == [:blocked, :unbegun, :unbegun, :unbegun]
  dig_out(edit ground, parlor_cells)
  expect surveyed(ground) == [:ready, :unbegun, :unbegun, :unbegun]
  expect surveyed(flat_plot(0)) == [:unsafe, :unsafe, :unbegun, :unbegun]
}

test "the samovar stands until the roof is dug away" {
  var ground = flat_plot(100), all = with_samovar_in_parlor()
  dig_out(edit ground, parlor_cells)
  keep_house(edit all, ground)
  expect things_in(:parlor, all) == 1 and things_in(:bedroom, all) == 0

  dig_out(edit ground, land.cells_within(vec2(290, 160), 20))
  keep_house(edit all, ground)
  expect all.things[0].place == :airborne
}

test "the samovar is buried if its room fills up" {
  var all = with_samovar_in_parlor()
  keep_house(edit all, flat_plot(100))
  expect all.things[0].place == :buried
}
