// Draws the world, from the back to the front.
import browser
import gpu
import graphics { Frame, RenderPass, Texture }
import shading { Camera2d, black }
import ../sim/world { World }
import ./brush { Brush }
import ./fans
import ./fireworks
import ./flight_art
import ./forest
import ./household_art
import ./hut_art
import ./flourishes
import ./rain
import ./room_art
import ./sky
import ./smoke_art
import ./soil
import ./things
import ./witch_art
import ./worm_art

pub fn draw(world: World, camera: Camera2d, canvas: HTMLCanvasElement) {
  var frame = Frame(canvas)
  (time, pixel_size) = (world.time(), camera.size.y / F32(frame.height))
  gloom = world.weather.gloom.powi(2)
  map = soil.map_of(world.ground, edit frame)

  frame.render_to_screen(black, (edit pass) => {
    pass.camera = camera
    pass.fill(pixel => sky.color_at(pixel.position_2d(), pixel_size, time, gloom))
    draw_shapes(edit pass, backdrop(world, camera), pixel_size)
    pass.fill_with_alpha(:alpha, pixel => soil.hollow_at(map, pixel.position_2d()))
    draw_underground(edit pass, rooms(world), map, pixel_size)
    pass.fill_with_alpha(:alpha, pixel => soil.color_at(map, pixel.position_2d(), pixel_size, time))
    draw_shapes(edit pass, cast(world), pixel_size)
  })
}

fn draw_shapes(edit pass: RenderPass, brush: Brush, pixel_size: F32) {
  pass.draw_quads(
    gpu.Buffer.of(brush.shapes),
    :alpha,
    shape => shape.quad(),
    (pixel, shape) => shape.color_at(pixel, pixel_size),
  )
}

// Leaves out whatever is above the surface, such as the top of a room that's been laid open.
fn draw_underground(edit pass: RenderPass, brush: Brush, map: Texture, pixel_size: F32) {
  pass.draw_quads(
    gpu.Buffer.of(brush.shapes),
    :alpha,
    shape => shape.quad(),
    (pixel, shape) => {
      color = shape.color_at(pixel, pixel_size)
      color.rgb().with_alpha(color.a * soil.underground_at(map, pixel.position_2d()))
    },
  )
}

fn backdrop(world: World, camera: Camera2d) -> Brush {
  var brush = Brush()
  forest.paint_sun(edit brush, world.time())
  flourishes.paint_geese(edit brush, world.time())
  forest.paint_woods(edit brush, world.time())
  rain.paint_weather(edit brush, world.weather, world.ground)
  if world.witch.celebration() is some(seconds) {
    fireworks.paint_fireworks(edit brush, camera, seconds)
  }

  brush
}

fn rooms(world: World) -> Brush {
  var brush = Brush()
  household_art.paint_rooms(edit brush, world.colony.household, world.belongings, world.time())
  brush
}

// All that moves in front of the ground.
fn cast(world: World) -> Brush {
  var brush = Brush()
  fans.paint_motes(edit brush, world.ground.earth.airborne)
  paint_hut(edit brush, world)
  things.paint_things(
    edit brush,
    world.belongings,
    world.time(),
    place => place is not :indoors | :in_mortar,
  )
  worm_art.paint_worms(edit brush, world, worm => worm.errand != :swallowed)
  if world.outings.trip is some(trip) {
    flight_art.paint_trip(edit brush, trip, world.witch, world.belongings, world.time())
  }

  paint_flourishes(edit brush, world)
  brush
}

fn paint_hut(edit brush: Brush, world: World) {
  smoke_art.paint_puffs(edit brush, world.chimney.puffs)
  hut_art.paint_legs(edit brush, world.hut)
  hut_art.aboard(edit brush, world.hut, (edit inside) => {
    hut_art.paint_tail(edit inside, world.hut, world.time())
    room_art.paint_room(edit inside, world.hut, world.time())
    fans.paint_motes(edit inside, world.ground.earth.indoors)
    things.paint_things(edit inside, world.belongings, world.time(), place => place == :indoors)
    witch_art.paint_cat(edit inside, world.witch, world.time())
    if world.outings.trip is none {
      witch_art.paint_witch(edit inside, world.witch, world.time())
    }

    worm_art.paint_worms(edit inside, world, worm => worm.errand == :swallowed)
    smoke_art.paint_haze(edit inside, world.chimney.haze, world.time())
    hut_art.paint_shell(edit inside, world.hut, world.time())
    hut_art.paint_lid(edit inside, world.chimney.lid)
  })
}

fn paint_flourishes(edit brush: Brush, world: World) {
  flourishes.paint_songs(edit brush, world)
  if world.luck.seconds_since_scoop < 1 {
    flourishes.paint_luck(edit brush, world.hut.beak(), world.luck.seconds_since_scoop)
  }

  if world.manners.star(world.hut) is some(x) {
    flourishes.paint_star(edit brush, world.ground.surface_at(x), world.time())
  }
}
