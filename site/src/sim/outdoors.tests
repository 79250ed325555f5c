import ./dice { Dice }
import ./indoors
import ./plots { flat_plot }

test "a thing comes to rest on the ground, and falls again if that's dug from under it" {
  var ground = flat_plot(100), dice = Dice(1)
  var all = indoors.furnish(edit dice)
  expect all.send(0, :airborne, Body { at: vec2(200.5, 100) })
  for _ in 0..3 * 60 { step(edit all, ground) }
  expect all.things[0].place == :buried and 148 < all.things[0].body.at.y < 150

  for y in 150..170 {
    ground.swallow(land.cell_of(200, y), Body { at: vec2(0, 0) })
  }

  for _ in 0..3 * 60 { step(edit all, ground) }
  expect all.things[0].place == :buried and 168 < all.things[0].body.at.y < 170
}
