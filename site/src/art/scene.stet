// Draws the world, from the back to the front.
import browser
import graphics { Frame }
import shading { Camera2d, black }
import ../sim/world { World }
import ./sky
import ./soil

pub fn draw(world: World, camera: Camera2d, canvas: HTMLCanvasElement) {
  var frame = Frame(canvas)
  (time, pixel_size) = (world.time(), camera.size.y / F32(frame.height))
  map = soil.map_of(world.ground, edit frame)

  frame.render_to_screen(black, (edit pass) => {
    pass.camera = camera
    pass.fill(pixel => sky.color_at(pixel.position_2d(), pixel_size, time, 0))
    pass.fill_with_alpha(:alpha, pixel => soil.hollow_at(map, pixel.position_2d()))
    pass.fill_with_alpha(:alpha, pixel => soil.color_at(map, pixel.position_2d(), pixel_size, time))
  })
}
