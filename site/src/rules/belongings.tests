import shading { vec2 }

const somewhere = Body { at: vec2(0, 0) }

fn all_indoors() -> Belongings { Belongings(List.filled(thing_count, somewhere)) }

fn send_along(edit belongings: Belongings, id: Int, places: [Place]) {
  for place in places { expect belongings.send(id, place, somewhere) }
}

test "things are spilled, buried, towed and displayed, and the tally follows them" {
  var belongings = all_indoors()
  send_along(edit belongings, 0, [:airborne])
  send_along(edit belongings, 1, [:airborne, :buried])
  send_along(edit belongings, 28, [:airborne, :buried, :towed(7), :displayed(3)])
  send_along(edit belongings, 3, [:airborne, :buried, :towed(7)])
  expect belongings.tally() == Tally { indoors: 176, airborne: 1, buried: 1, with_worms: 2 }
}

test "a worm that's towing one thing can't take another" {
  var belongings = all_indoors()
  send_along(edit belongings, 0, [:airborne, :buried, :towed(7)])
  send_along(edit belongings, 1, [:airborne, :buried])
  expect not belongings.send(1, :towed(7), somewhere)
  expect belongings.send(1, :towed(8), somewhere)
}

test "nothing gets into a niche by itself" {
  var belongings = all_indoors()
  send_along(edit belongings, 0, [:airborne, :buried])
  expect not belongings.send(each(0, 1), :displayed(0), somewhere)
}

test "the mortar takes strays and furniture, but nothing that's indoors or in tow" {
  var belongings = all_indoors()
  way_out = [Place.airborne, :buried, :towed(7), :displayed(0)]
  for id in 0..5 { send_along(edit belongings, id, way_out[..4 - id]) }
  expect List.filled_by(5, id => belongings.load_mortar(id, somewhere))
    == [true, false, true, true, false]
  expect belongings.tally() == Tally { indoors: 176, with_worms: 1, in_mortar: 3 }
}

test "the mortar holds 20 things, and gives them up only by being unloaded" {
  var belongings = all_indoors()
  for id in 0..21 {
    send_along(edit belongings, id, [:airborne])
    expect belongings.load_mortar(id, somewhere) == (id < 20)
  }

  expect not belongings.send(
    0,
    each(:indoors, :airborne, :buried, :towed(0), :displayed(0)),
    somewhere,
  )
  belongings.unload_mortar()
  expect belongings.tally() == Tally { indoors: 179, airborne: 1 }
}
