// The forest floor, as a grid of grains that can be dug out, thrown, and left to slide.
import shading { Vec2, sin, vec2 }
import ../rules/body { Body }
import ../rules/earth { Earth }
import ../rules/grain { Footing, Grain, Slope, soaked }
import ../rules/restless { Restless }
import ./dice { Dice }
import ./ground_spec {
  are_empty, fills_nothing, has_moved, is_at_foot, is_first_solid, is_loose, is_open, neighbors_of,
}
import ./land { cell_of, column_at, has_cell, height, whole, width }

// `tops` has the row of each column's highest grain. Most of the ground lies still, so only the
// `restless` cells are asked whether they'd like to slide.
pub type Ground { pub readonly earth: Earth, pub readonly tops: List<Int>, restless: Restless }
  claim @earth.cells.size == width * height and @restless.is_waiting.size == width * height
  claim every method { @earth.supply == old @earth.supply }
  claim @tops.size == width
  claim every x, top in @tops { is_first_solid(@earth.cells, x, 0, top) }
  // No grain that could move is overlooked, whatever has been done to the ground.
  claim every x in 0..width {
    every y in 0..height {
      if is_loose(@earth.cells, x, y) { @restless.is_waiting[y * width + x] }
    }
  }

pub fn Ground.new(grain_at: fn(Int, Int) -> Grain?) -> Ground {
  cells = List.filled_by(width * height, cell => grain_at(cell % width, cell / width))
  tops = List.filled_by(width, x => top_from(cells, x, 0))
  var restless = Restless(width * height)
  for cell, grain in cells {
    if grain is not none { restless.add(cell) }
  }

  Ground { earth: Earth(cells), tops, restless }
}

// A carpet of needles, over loam, over clay. It starts low, since the worms' spoil will raise it.
pub fn Ground.forest_floor() -> Ground {
  levels =
    List.filled_by(width, x => land.floor_level + 9 + swell(x, 0.021, 4) + swell(x, 0.057, 1.5))
  loam_depths = List.filled_by(width, x => 15 + swell(x - 90, 0.024, 4) + swell(x, 0.11, 2))
  Ground((x, y) => {
    depth = y - levels[x]
    if depth < 0 { return none }
    wetness = min(depth * 12, soaked)
    Grain {
      soil: if depth < 4 { :needles } else if depth < loam_depths[x] { :loam } else { :clay },
      wetness,
    }
  })
}

fn swell(x: Int, frequency: F32, size: F32) -> Int { whole(sin(F32(x) * frequency) * size) }

// ## Looking

// The world is a box with no lid, so its sides and bottom count as solid.
pub fn Ground.is_solid(self, x: Int, y: Int) -> Bool {
  claim result == not is_open(@earth.cells, x, y)

  if has_cell(x, y) { @earth.cells[cell_of(x, y)] is not none } else { y >= 0 }
}

pub fn Ground.is_solid_at(self, at: Vec2) -> Bool { @is_solid(whole(at.x), whole(at.y)) }

// Whether both cells have grains, and the first is of a heavier soil.
pub fn Ground.is_heavier(self, first: Int, second: Int) -> Bool {
  @earth.cells[first] is some(a) and @earth.cells[second] is some(b) and Int(a.soil) > Int(b.soil)
}

pub fn Ground.top_at(self, x: F32) -> F32 { F32(@tops[column_at(x)]) }

// The surface as something broad meets it, which bridges the mouths of tunnels.
pub fn Ground.surface_at(self, x: F32) -> Vec2 {
  vec2(x, min(@top_at(x), max(@top_at(x - 5), @top_at(x + 5))))
}

// ## Moving grains

pub fn Ground.swap(edit self, first: Int, second: Int) {
  @earth.swap(first, second)
  disturb(first, @earth.cells, edit @tops, edit @restless)
  disturb(second, @earth.cells, edit @tops, edit @restless)
}

pub fn Ground.set_wetness(edit self, cell: Int, wetness: Int) {
  @earth.set_wetness(cell, wetness)
  @restless.add(cell)
}

pub fn Ground.fling(edit self, cell: Int, velocity: Vec2) {
  claim fills_nothing(old @earth.cells, @earth.cells) and are_empty(@earth.cells, [cell])

  @earth.fling(cell, Body {
    at: land.center_of(cell),
    velocity,
    angle: F32(cell % 7),
    spin: velocity.x / 9,
  })

  disturb(cell, @earth.cells, edit @tops, edit @restless)
}

pub fn Ground.swallow(edit self, cell: Int, body: Body) {
  @earth.swallow(cell, body)
  disturb(cell, @earth.cells, edit @tops, edit @restless)
}

pub fn Ground.move_indoors(edit self, mote: Int, body: Body) { @earth.move_indoors(mote, body) }

pub fn Ground.spill(edit self, mote: Int, body: Body) { @earth.spill(mote, body) }

// This has to follow every change to a cell.
fn disturb(cell: Int, cells: [Grain?], edit tops: List<Int>, edit restless: Restless) {
  proved require 0 <= cell < cells.size and cells.size == width * height and tops.size == width
  spec column = cell % width
  spec from = min(old tops[column], cell / width)
  proved require from >= 0 and restless.is_waiting.size == cells.size
  claim tops.size == width and every x in 0..width { x == column or tops[x] == old tops[x] }
  claim is_first_solid(cells, column, from, tops[column])
  claim has_woken(restless, old restless, cells, column, cell / width)

  (x, y) = (cell % width, cell / width)
  tops[x] = top_from(cells, x, min(tops[x], y))
  wake_around(x, y, cells, edit restless)
}

// The grains above and beside a new gap may have a way down, and those below it may have lost their
// hold. A grain that arrives can't set any other loose.
fn wake_around(x: Int, y: Int, cells: [Grain?], edit restless: Restless) {
  proved require has_cell(x, y)
  proved require cells.size == width * height and restless.is_waiting.size == cells.size
  claim has_woken(restless, old restless, cells, x, y)

  if cells[cell_of(x, y)] is not none { return restless.add(cell_of(x, y)) }
  for near_y in y - 1..y + 2 {
    for near_x in x - 2..x + 3 {
      if has_cell(near_x, near_y) and cells[cell_of(near_x, near_y)] is not none {
        restless.add(cell_of(near_x, near_y))
      }
    }
  }
}

// Every grain that a change at (x, y) could shake loose is now waiting, and none has lost its turn.
spec fn has_woken(now: Restless, before: Restless, cells: [Grain?], x: Int, y: Int) -> Bool {
  now.due == before.due
    and now.is_waiting.size == cells.size
    and before.is_waiting.size == cells.size
    and every cell, grain in cells {
      is_near = x - 2 <= cell % width <= x + 2 and y - 1 <= cell / width <= y + 1
      is_shaken = cell == y * width + x or (is_near and is_open(cells, x, y))
      if before.is_waiting[cell] or (is_shaken and grain is not none) { now.is_waiting[cell] }
    }
}

// The first row that has a grain in column x, going down from y.
fn top_from(cells: [Grain?], x: Int, take y: Int) -> Int {
  proved require 0 <= x < width and 0 <= y <= height and cells.size == width * height
  claim is_first_solid(cells, x, y, result)

  while y < height and cells[cell_of(x, y)] is none { y += 1 }
  y
}

// ## Flying and sliding

pub fn Ground.step(edit self, edit dice: Dice) {
  claim Ground.ask_restless called

  for mote in reverse 0..@earth.airborne.size { @fly(mote) }
  @ask_restless(edit dice)
}

fn Ground.ask_restless(edit self, edit dice: Dice) {
  // Every grain that could move gets its turn.
  claim every x in 0..width {
    every y in 0..height {
      if is_loose(old @earth.cells, x, y) { Ground.slide(cell: y * width + x) called }
    }
  }

  @restless.begin_round()
  spec round = @restless.due
  while @restless.due.last() is some(cell) {
    invariant every other in round { @restless.due.has(other) or Ground.slide(cell: other) called }

    @slide(cell, dice.chance(0.5))
    @restless.cross_off()
  }
}

fn Ground.fly(edit self, mote: Int) {
  var body = copy @earth.airborne[mote].body

  // Needles catch the air, so they flutter down after the rest of a fan has landed.
  is_fluttering = @earth.airborne[mote].grain.soil == :needles and body.velocity.y > 0
  body.velocity =
    body.velocity * (if is_fluttering { 0.95 } else { 0.998 }) + vec2(0, land.gravity * land.tick)
  if not (0 <= body.at.x + body.velocity.x * land.tick < width) { body.velocity.x *= -0.7 }
  body.at += body.velocity * land.tick
  body.angle += body.spin * land.tick
  @earth.move_airborne(mote, body)

  // A rising grain passes in front of the ground, or none would ever get out of a deep pit.
  if body.velocity.y > 0 and @is_solid_at(body.at) and @landing_place(body.at) is some(cell) {
    @earth.land(mote, cell)
    disturb(cell, @earth.cells, edit @tops, edit @restless)
  }
}

// A grain that hits a column, even from the side, comes out at the first opening above.
fn Ground.landing_place(self, at: Vec2) -> Int? {
  claim if result is some(cell) { is_at_foot(@earth.cells, cell % width, cell / width) }

  x = column_at(at.x)
  for y in reverse 0..whole(at.y).clamp(0, height) {
    if not @is_solid(x, y) { return @tumble(x, y) }
  }

  none
}

// A landing grain runs to the foot of a steep slope at once, before it can cling. Otherwise a thick
// fan would stack up faster than it could slide, and the stack would catch more the taller it grew.
fn Ground.tumble(self, take x: Int, take y: Int) -> Int {
  proved require y >= 0 and is_open(@earth.cells, x, y)
  claim is_at_foot(@earth.cells, result % width, result / width)

  while [-1, 1].first_where(way => @slope(x, y, way) == :steep) is some(side) {
    x += side
    while not @is_solid(x, y + 1) { y += 1 }
  }

  cell_of(x, y)
}

fn Ground.slide(edit self, cell: Int, prefers_left: Bool) {
  spec before = old @earth.cells
  claim @restless.due == old @restless.due

  // A loose grain drops a row, into an empty cell nearby. Any other stays where it is.
  claim if is_loose(before, cell % width, cell / width) {
    any to in cell + width - 2..cell + width + 3 { has_moved(before, @earth.cells, cell, to) }
  } else {
    @earth.cells == before
  }

  grain = @earth.cells[cell] else return
  (x, y) = (cell % width, cell / width)
  is_undercut = not @is_solid(x, y + 1)
  (left, right) = (@slope(x, y, -1), @slope(x, y, 1))
  if not is_undercut and left == :level and right == :level { return }

  match grain.next_move(
    Footing { is_undercut, left, right, neighbors: @neighbors(x, y) },
    prefers_left,
  ) {
    :stay => {}
    :down => @swap(cell, cell_of(x, y + 1))
    :left => @swap(cell, cell_of(x - run_of(left), y + 1))
    :right => @swap(cell, cell_of(x + run_of(right), y + 1))
  }
}

// How far a grain has to go sideways before it can drop a row.
fn run_of(slope: Slope) -> Int {
  if slope == :gentle { 2 } else { 1 }
}

fn Ground.slope(self, x: Int, y: Int, side: Int) -> Slope {
  if @is_solid(x + side, y) { return :level }
  if not @is_solid(x + side, y + 1) { return :steep }
  if @is_solid(x + 2 * side, y) or @is_solid(x + 2 * side, y + 1) { :level } else { :gentle }
}

fn Ground.neighbors(self, x: Int, y: Int) -> Int {
  claim if not is_open(@earth.cells, x, y) { result == neighbors_of(@earth.cells, x, y) }

  var count = -1  // The loop counts the grain itself too.
  for near_y in y - 1..=y + 1 {
    for near_x in x - 1..=x + 1 { count += Int(@is_solid(near_x, near_y)) }
  }

  count
}
