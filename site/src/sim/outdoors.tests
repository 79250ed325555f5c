import ./plots { block, dig_out, flat_plot }
import ./props { all_indoors }

test "a thing comes to rest on the ground, and falls again if that's dug from under it" {
  var ground = flat_plot(100), all = all_indoors()
  expect all.send(0, :airborne, Body { at: vec2(200.5, 100) })
  for _ in 0..3 * 60 { step(edit all, ground) }
  expect all.things[0].place == :buried and 148 < all.things[0].body.at.y < 150

  dig_out(edit ground, block(200, 150, 201, 170))
  for _ in 0..3 * 60 { step(edit all, ground) }
  expect all.things[0].place == :buried and 168 < all.things[0].body.at.y < 170
}
