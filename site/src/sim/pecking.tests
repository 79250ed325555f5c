import shading { vec2 }
import ../rules/belongings { Place }
import ./plots { flat_plot }
import ./props { all_indoors }

test "a scoop takes just what's loose and in reach, even from a worm" {
  hut = Hut(240, flat_plot(100))
  var all = all_indoors()
  way_out = [Place.airborne, :buried, :towed(0), :displayed(0)]
  for id, (stops, offset) in [
    (4, vec2(0, 5)),    // On display
    (3, vec2(0, 27)),   // Towed
    (2, vec2(-43, 0)),  // Buried
    (1, vec2(0, -43)),  // Airborne
    (2, vec2(45, 0)),   // Too far
    (2, vec2(0, 29)),   // Too deep
  ] {
    for place in way_out[..stops] { expect all.send(id, place, Body { at: hut.beak() + offset }) }
  }

  expect all.send(6, :airborne, Body { at: hut.beak() })
    and all.load_mortar(6, Body { at: hut.beak() })
  expect scoop(hut, edit all) == 3
  expect all.things[..7].map(thing => thing.place)
    == [:displayed(0), :indoors, :indoors, :indoors, :buried, :buried, :in_mortar]
}
