// The forest floor, as a grid of grains that can be dug out, thrown, and left to slide.
import shading { Vec2, sin, vec2 }
import ../rules/body { Body }
import ../rules/earth { Earth }
import ../rules/grain { Footing, Grain, Slope, soaked }
import ./dice { Dice }
import ./land { cell_of, column_at, has_cell, height, whole, width }

// `tops` has the row of each column's highest grain. Most of the ground lies still, so only the
// `restless` cells are asked whether they'd like to slide.
pub type Ground {
  pub readonly earth: Earth,
  pub readonly tops: List<Int>,
  restless: List<Int> = [],
  is_restless: List<Bool>,
}

pub fn Ground.new(grain_at: fn(Int, Int) -> Grain?) -> Ground {
  var ground = Ground {
    earth: Earth(List.filled_by(width * height, cell => grain_at(cell % width, cell / width))),
    tops: List.filled(width, 0),
    is_restless: List.filled(width * height, false),
  }

  for x in 0..width { ground.lower_top(x) }
  for cell in 0..width * height { ground.wake(cell) }
  ground
}

// A carpet of needles, over loam, over clay. It starts low, since the worms' spoil will raise it.
pub fn Ground.forest_floor() -> Ground {
  levels =
    List.filled_by(width, x => land.floor_level + 9 + swell(x, 0.021, 4) + swell(x, 0.057, 1.5))
  loam_depths = List.filled_by(width, x => 15 + swell(x - 90, 0.024, 4) + swell(x, 0.11, 2))
  Ground((x, y) => {
    depth = y - levels[x]
    if depth < 0 { return none }
    wetness = min(depth * 12, soaked)
    Grain {
      soil: if depth < 4 { :needles } else if depth < loam_depths[x] { :loam } else { :clay },
      wetness,
    }
  })
}

fn swell(x: Int, frequency: F32, size: F32) -> Int { whole(sin(F32(x) * frequency) * size) }

// ## Looking

// The world is a box with no lid, so its sides and bottom count as solid.
pub fn Ground.is_solid(self, x: Int, y: Int) -> Bool {
  if has_cell(x, y) { @earth.cells[cell_of(x, y)] is not none } else { y >= 0 }
}

pub fn Ground.is_solid_at(self, at: Vec2) -> Bool { @is_solid(whole(at.x), whole(at.y)) }

// Whether both cells have grains, and the first is of a heavier soil.
pub fn Ground.is_heavier(self, first: Int, second: Int) -> Bool {
  @earth.cells[first] is some(a) and @earth.cells[second] is some(b) and Int(a.soil) > Int(b.soil)
}

pub fn Ground.top_at(self, x: F32) -> F32 { F32(@tops[column_at(x)]) }

// The surface as something broad meets it, which bridges the mouths of tunnels.
pub fn Ground.surface_at(self, x: F32) -> Vec2 {
  vec2(x, min(@top_at(x), max(@top_at(x - 5), @top_at(x + 5))))
}

// ## Moving grains

pub fn Ground.swap(edit self, first: Int, second: Int) {
  @earth.swap(first, second)
  @disturb(first)
  @disturb(second)
}

pub fn Ground.set_wetness(edit self, cell: Int, wetness: Int) {
  @earth.set_wetness(cell, wetness)
  @wake(cell)
}

pub fn Ground.fling(edit self, cell: Int, velocity: Vec2) {
  @earth.fling(cell, Body {
    at: land.center_of(cell),
    velocity,
    angle: F32(cell % 7),
    spin: velocity.x / 9,
  })

  @disturb(cell)
}

pub fn Ground.swallow(edit self, cell: Int, body: Body) {
  @earth.swallow(cell, body)
  @disturb(cell)
}

pub fn Ground.move_indoors(edit self, mote: Int, body: Body) { @earth.move_indoors(mote, body) }

pub fn Ground.spill(edit self, mote: Int, body: Body) { @earth.spill(mote, body) }

// This has to follow every change to a cell. The grains above and beside it may have a new way
// down, and those below it may have been clinging to it.
fn Ground.disturb(edit self, cell: Int) {
  (x, y) = (cell % width, cell / width)
  @tops[x] = min(@tops[x], y)
  @lower_top(x)
  for near_y in y - 1..=y + 1 {
    for near_x in x - 2..=x + 2 {
      if has_cell(near_x, near_y) { @wake(cell_of(near_x, near_y)) }
    }
  }
}

fn Ground.lower_top(edit self, x: Int) {
  while not @is_solid(x, @tops[x]) { @tops[x] += 1 }
}

fn Ground.wake(edit self, cell: Int) {
  if @is_restless[cell] or @earth.cells[cell] is none { return }
  @is_restless[cell] = true
  @restless.push(cell)
}

// ## Flying and sliding

pub fn Ground.step(edit self, edit dice: Dice) {
  for mote in reverse 0..@earth.airborne.size { @fly(mote) }

  // The lowest grains go first, to make room for those above.
  var cells = replace(edit @restless, [])
  cells.sort()
  for cell in reverse cells {
    @is_restless[cell] = false
    @slide(cell, dice.chance(0.5))
  }
}

fn Ground.fly(edit self, mote: Int) {
  var body = copy @earth.airborne[mote].body

  // Needles catch the air, so they flutter down after the rest of a fan has landed.
  is_fluttering = @earth.airborne[mote].grain.soil == :needles and body.velocity.y > 0
  body.velocity =
    body.velocity * (if is_fluttering { 0.95 } else { 0.998 }) + vec2(0, land.gravity * land.tick)
  if not (0 <= body.at.x + body.velocity.x * land.tick < width) { body.velocity.x *= -0.7 }
  body.at += body.velocity * land.tick
  body.angle += body.spin * land.tick
  @earth.move_airborne(mote, body)

  // A rising grain passes in front of the ground, or none would ever get out of a deep pit.
  if body.velocity.y > 0 and @is_solid_at(body.at) and @landing_place(body.at) is some(cell) {
    @earth.land(mote, cell)
    @disturb(cell)
  }
}

// A grain that hits a column, even from the side, comes out at the first opening above.
fn Ground.landing_place(self, at: Vec2) -> Int? {
  x = column_at(at.x)
  for y in reverse 0..whole(at.y).clamp(0, height) {
    if not @is_solid(x, y) { return @tumble(x, y) }
  }

  none
}

// A landing grain runs to the foot of a steep slope at once, before it can cling. Otherwise a thick
// fan would stack up faster than it could slide, and the stack would catch more the taller it grew.
fn Ground.tumble(self, take x: Int, take y: Int) -> Int {
  while [-1, 1].first_where(way => @slope(x, y, way) == :steep) is some(side) {
    x += side
    while not @is_solid(x, y + 1) { y += 1 }
  }

  cell_of(x, y)
}

fn Ground.slide(edit self, cell: Int, prefers_left: Bool) {
  grain = @earth.cells[cell] else return
  (x, y) = (cell % width, cell / width)
  is_undercut = not @is_solid(x, y + 1)
  (left, right) = (@slope(x, y, -1), @slope(x, y, 1))
  if not is_undercut and left == :level and right == :level { return }

  match grain.next_move(
    Footing { is_undercut, left, right, neighbors: @neighbors(x, y) },
    prefers_left,
  ) {
    :stay => {}
    :down => @swap(cell, cell_of(x, y + 1))
    :left => @swap(cell, cell_of(x - run_of(left), y + 1))
    :right => @swap(cell, cell_of(x + run_of(right), y + 1))
  }
}

// How far a grain has to go sideways before it can drop a row.
fn run_of(slope: Slope) -> Int {
  if slope == :gentle { 2 } else { 1 }
}

fn Ground.slope(self, x: Int, y: Int, side: Int) -> Slope {
  if @is_solid(x + side, y) { return :level }
  if not @is_solid(x + side, y + 1) { return :steep }
  if @is_solid(x + 2 * side, y) or @is_solid(x + 2 * side, y + 1) { :level } else { :gentle }
}

fn Ground.neighbors(self, x: Int, y: Int) -> Int {
  var count = -1  // The loop counts the grain itself too.
  for near_y in y - 1..=y + 1 {
    for near_x in x - 1..=x + 1 { count += Int(@is_solid(near_x, near_y)) }
  }

  count
}
