// One grain of the forest floor, and the rule for when it slides.

// The soils are listed from the lightest to the heaviest.
pub type Soil = needles | loam | clay

pub const soaked = 100
pub type Wetness = Int where 0 <= it <= soaked

pub data Grain { soil: Soil, wetness: Wetness }

pub fn Grain.is_wet(self) -> Bool { @wetness >= soaked / 2 }

// How the ground falls away to one side of a grain. A steep slope drops in the next column, and a
// gentle one drops in the column after that.
pub type Slope = level | gentle | steep

// `neighbors` counts the grains in the eight cells around this one.
pub data Footing { is_undercut: Bool, left: Slope, right: Slope, neighbors: Int }

pub type Move = stay | down | left | right

// A wet grain with this many neighbors sticks to them. One in a tunnel's flat roof has five.
const neighbors_to_cling = 4

pub fn Grain.next_move(self, footing: Footing, prefers_left: Bool) -> Move {
  spec is_cradled = not footing.is_undercut and footing.left == :level and footing.right == :level

  // Dry earth slides for as long as it has any way down.
  claim if @wetness < 50 { (result == :stay) == is_cradled }

  // Wet earth clumps, even over a hole, and never runs down a gentle slope.
  claim if @wetness >= 50 and footing.neighbors >= 4 { result == :stay }
  claim if @wetness >= 50 and result == :left { footing.left == :steep }
  claim if @wetness >= 50 and result == :right { footing.right == :steep }

  // No grain hangs alone in the air, or sets off where there's no way down.
  claim if footing.is_undercut and footing.neighbors == 0 { result == :down }
  claim if result == :down { footing.is_undercut }
  claim if result == :left { footing.left != :level }
  claim if result == :right { footing.right != :level }

  if @is_wet() and footing.neighbors >= neighbors_to_cling { return :stay }
  if footing.is_undercut { return :down }

  (can_go_left, can_go_right) = (@slips_on(footing.left), @slips_on(footing.right))
  if can_go_left and (prefers_left or not can_go_right) { return :left }
  if can_go_right { :right } else { :stay }
}

fn Grain.slips_on(self, slope: Slope) -> Bool {
  match slope {
    :level => false
    :gentle => not @is_wet()
    :steep => true
  }
}
