// What the page's tests share: the page, what someone can do to it, and what they can see on it.
import shading { Vec2, vec2 }
import test_tabs { BoundingBox, BrowserTab, TestColor, css, open_blank_tab, wait }
import ../camera { Viewpoint }
import ../sim/dials { Dials }
import ../sim/world { World }
import ./hues { Hue, hue_of, is_mostly }

// A desk's picture shows the whole clearing, at 2.5 pixels a grain. A phone's shows 190 grains, and
// on the wide one that's just 2 pixels a grain.
pub table Screen | width: Int | height: Int | has_touch: Bool {
  desk           | 1224       | 720         | false
  touch_desk     | 1224       | 720         | true
  phone          | 390        | 844         | true
  wide_phone     | 404        | 800         | true
}

pub const picture = css("canvas")
pub const button = css(".send")

// The page, and a twin of its world that's stepped beside it, to say where things should be. Each
// gesture is made on both. `width` is the picture's as the page opened, and `pecks` counts the
// twin's.
pub data Show {
  tab: BrowserTab,
  world: World,
  viewpoint: Viewpoint,
  width: F64,
  dials: Dials = Dials {},
  pecks: Int = 0,
}

pub fn open_show(screen: Screen = :desk) -> Show {
  tab = open_blank_tab()
  tab.add_gpu()
  if screen.has_touch { tab.add_touch_screen() }
  tab.resize(screen.width, screen.height)
  tab.set_frame_rate(10)
  tab.set_gpu_drawing(false)
  tab.visit("/")

  (world, box) = (World(1), tab.bounding_box(picture))
  var viewpoint = Viewpoint(world)
  viewpoint.aspect = F32(box.width / box.height)
  Show { tab, viewpoint, world, width: box.width }
}

// ## Letting time pass

const frame = 100ms

fn Show.play_twins_frame(edit self) {
  for _ in 0..6 {
    @world.step(@dials)
    @viewpoint.follow(@world)
    @pecks += Int(@world.hut.is_snapping())
  }
}

// Drawing is slow, so this draws nothing.
pub fn Show.play_for(edit self, time: Duration) {
  expect time.ms() % frame.ms() == 0
  for _ in 0..time.ms() / frame.ms() { @play_twins_frame() }
  wait(time)
}

// Plays on, a frame at a time, and draws the first frame in which the world is ready.
pub fn Show.play_until(edit self, is_ready: fn(World) -> Bool, minutes: Int = 2) {
  for skipped in 0..minutes * 600 {
    @play_twins_frame()
    if not is_ready(@world) { continue }

    wait(frame * skipped)
    @tab.set_gpu_drawing(true)
    wait(frame)
    @tab.set_gpu_drawing(false)
    return
  }

  panic("it didn't happen in {minutes} minutes")
}

pub fn Show.draw_frame(edit self) { @play_until(_ => true) }

// The beak has come down for the first jab of a peck.
pub fn is_pecking(world: World) -> Bool { world.hut.act == :peck and world.hut.ticks > 12 }

// ## What someone does

pub fn Show.turn_dials(edit self, dials: Dials) {
  @tab.type("Hunger", "{dials.hunger}")
  @tab.type("Kick", "{dials.kick}")
  @tab.type("Rain", "{dials.rain}")
  @dials = dials
}

// Holds the mouse's main button down on the soil at x, which needs a desk's picture.
pub fn Show.press_mouse(edit self, x: F32) {
  @tab.point_at(picture, F64(x) * 2.5, 420.0)
  @tab.pointer_down()
  @viewpoint.offer(x, edit @world)
}

pub fn Show.click_soil(edit self, x: F32) {
  @press_mouse(x)
  @tab.pointer_up()
}

// A finger's place is in pixels across the picture, at this height.
const finger_height = 480.0

pub fn Show.put_finger(self, pixel: F64, finger: Int = 1) {
  @tab.finger_down(picture, pixel, finger_height, finger: finger)
}

pub fn Show.slide_finger(self, pixel: F64, finger: Int = 1) {
  @tab.finger_move(picture, pixel, finger_height, finger: finger)
}

// Lifts a finger that should count as a tap at this pixel.
pub fn Show.finish_tap(edit self, pixel: F64, finger: Int = 1) {
  @tab.finger_up(finger: finger)

  // The twin needs the very same number as the page, or their worlds would drift apart.
  @viewpoint.tap(F32(pixel / @width), edit @world)
}

pub fn Show.tap(edit self, pixel: F64, finger: Int = 1) {
  @put_finger(pixel, finger: finger)
  @finish_tap(pixel, finger: finger)
}

pub table Side | lead: F32 {
  left         | -90
  right        | 90
}

// Both kinds of arrow need the picture to have the focus.
pub fn Show.press_arrow(edit self, side: Side) {
  @tab.press(side.name)
  @viewpoint.offer(@world.hut.at.x + side.lead, edit @world)
}

pub fn Show.press_down_arrow(edit self, should_offer: F32) {
  @tab.press("down")
  @viewpoint.offer(should_offer, edit @world)
}

// A `click` insists that the button is there to be clicked, and the `mouse` just presses where it
// is. A key needs the button to have the focus.
pub type Press = click | mouse | touch | enter | space

// Presses her button, and lets a frame go by.
pub fn Show.send_witch(edit self, press: Press = :click) {
  match press {
    :click => @tab.click(button)
    :mouse => {
      @tab.point_at(button, 20.0, 15.0)
      @tab.pointer_down()
      @tab.pointer_up()
    }
    :touch => {
      @tab.finger_down(button, 20.0, 15.0)
      @tab.finger_up()
    }
    :enter | :space => @tab.press(press.name)
  }

  @world.send_witch()
  @play_for(frame)
}

// Has a sated hut peck once at 200, and waits until the spill has landed.
pub fn Show.spill_once(edit self) {
  @turn_dials(Dials { hunger: 0 })
  @click_soil(200)
  @play_until(world => world.hut.act == :rest and world.belongings.tally().airborne == 0)
}

// ## What the page says

pub const all_indoors: List<Text> = ["180", "0", "0", "0", "0"]
pub const send_label = "Send Baba Yaga"
pub const out_label = "She's out"
pub const tap_hint = "Tap the soil to offer it a promising spot."
pub const keys_hint = "Left and right arrows offer a spot. The down arrow offers it again."

pub fn Show.tally(self) -> List<Text> { @tab.texts(css("dd")) }

pub fn Show.has_spilled(self) -> Bool { @tally()[0] != "180" }

pub fn Show.expect_twins_tally(self) {
  counts = @world.belongings.tally()
  expect @tab.texts(css("dt"))
    == ["indoors", "airborne", "in the dirt", "with worms", "in the mortar"]
  expect @tally()
    == [counts.indoors, counts.airborne, counts.buried, counts.with_worms, counts.in_mortar].map(
      count => "{count}"
    )
}

pub fn Show.remarks(self) -> List<Text> { @tab.texts(css(".bubble")) }

pub fn Show.button_label(self) -> Text { which_shows([send_label, out_label], @tab) }

pub fn hint_in(tab: BrowserTab) -> Text { which_shows([tap_hint, keys_hint], tab) }

fn which_shows(choices: [Str], tab: BrowserTab) -> Text {
  shown = choices.filter(words => tab.is_visible(words))
  expect shown.size == 1
  shown[0]
}

// ## Where things are in the picture

// Where a place in the world is, in pixels from the picture's top left corner.
pub fn Show.pixel_of(self, at: Vec2) -> (F64, F64) {
  box = @tab.bounding_box(picture)

  // A phone shows 190 grains around the focus, and the wide window shows all 480.
  grains = (240.0 * box.width / box.height).clamp(190.0, 480.0)
  left = (F64(@viewpoint.focus) - grains / 2.0).clamp(0.0, 480.0 - grains)
  scale = box.width / grains
  ((F64(at.x) - left) * scale, box.height - F64(240 - at.y) * scale)
}

// The soil that's this many pixels across the picture.
pub fn Show.soil_at(self, pixel: F64) -> F32 {
  camera = @viewpoint.camera()
  camera.top_left.x + F32(pixel / @width) * camera.size.x
}

// Where a place in the hut's own coordinates is in the world.
pub fn Show.aboard(self, x: F32, y: F32) -> Vec2 { @world.hut.to_world(vec2(x, y)) }

pub fn Show.bubble(self) -> BoundingBox { @tab.bounding_box(css(".bubble")) }

// How many pixels her speech bubble ends above a place in the world.
pub fn Show.bubble_height_over(self, at: Vec2) -> F64 {
  @tab.bounding_box(picture).y + @pixel_of(at).1 - (@bubble().y + @bubble().height)
}

// ## What the picture shows, in the frame that was drawn last

pub fn Show.color_at(self, at: Vec2) -> TestColor {
  (x, y) = @pixel_of(at)
  @tab.color_at(picture, x, y)
}

pub fn Show.hue_at(self, at: Vec2) -> Hue { hue_of(@color_at(at)) }

// Looking is slow, so this takes only the last few places.
pub fn Show.hues_at(self, places: [Vec2]) -> List<Hue> {
  places[max(places.size - 7, 0)..].map(at => @hue_at(at))
}

// Small things overlap, so this asks only that most have the hue.
pub fn Show.shows_most(self, places: [Vec2], hue: Hue) -> Bool { is_mostly(@hues_at(places), hue) }

// Whether the hut is where the twin has it, going by the red comb on its roof.
pub fn Show.shows_hut(self) -> Bool { @hue_at(@aboard(0, -63)) == :red }

pub fn Show.shows_her_skirt(self) -> Bool {
  @shows_most(List.filled_by(5, k => @aboard(F32(k) - 4, -10)), :blue)
}

// The star has a gold middle, and a long red point below that.
pub fn Show.shows_star_at(self, x: F32) -> Bool {
  middle = @world.ground.surface_at(x) + vec2(0, (@world.time() * 5).sin() - 22)
  @hue_at(middle) == :yellow and @hue_at(middle + vec2(0, 5)) == :red
}

pub fn Show.expect_next_peck_at(edit self, spot: F32) {
  @play_until(is_pecking)
  expect (@world.hut.spot - spot).abs() < 0.5 and (@world.hut.beak().x - spot).abs() < 8
  expect @shows_hut()
  @expect_twins_tally()
}
