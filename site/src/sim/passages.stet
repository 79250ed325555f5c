// The worms' main tunnels, which join their rooms and run up toward the surface.
import shading { Vec2, sin, vec2 }
import ./dice { Dice }

// The junctions form a tree, in which each leads `inward` to an earlier one.
data Junction { at: Vec2, inward: Int }

const junctions: List<Junction> = laid_out()

fn laid_out() -> List<Junction> {
  var all: List<Junction> = [Junction { at: vec2(290, 196), inward: 0 }]
  branch(edit all, [vec2(252, 196), vec2(238, 212), vec2(220, 228), vec2(185, 228), vec2(150, 228)])
  branch(edit all, [
    vec2(140, 212), vec2(131, 197), vec2(95, 197), vec2(60, 197), vec2(42, 180), vec2(54, 156),
  ])
  branch(edit all, [vec2(326, 196), vec2(344, 208), vec2(360, 226), vec2(395, 226), vec2(430, 226)])
  branch(edit all, [vec2(450, 206), vec2(430, 184), vec2(440, 158)])
  branch(edit all, [vec2(232, 180), vec2(212, 156)])
  branch(edit all, [vec2(150, 180), vec2(138, 156)])
  branch(edit all, [vec2(346, 180), vec2(358, 156)])
  all
}

// Adds a passage that starts from whichever junction is nearest to its first stop.
fn branch(edit all: List<Junction>, stops: [Vec2]) {
  var inward = nearest(all, stops[0])
  for at in stops {
    all.push(Junction { at, inward })
    inward = all.size - 1
  }
}

fn nearest(all: [Junction], to: Vec2) -> Int {
  var best = 0
  for number, junction in all {
    if effort(junction.at - to) < effort(all[best].at - to) { best = number }
  }

  best
}

// Climbing counts for more than crawling, so worms leave by their shafts and not through a ceiling.
fn effort(way: Vec2) -> F32 { (way * vec2(1, 3)).length() }

pub fn any_junction(edit dice: Dice) -> Vec2 { junctions[dice.below(junctions.size)].at }

// The stops on the way from one place to another, ending with the other.
pub fn route(from: Vec2, to: Vec2) -> List<Vec2> {
  if (to - from).length() < 25 { return [to] }

  var outward = List<Vec2>(), homeward: List<Vec2> = [to]
  var start = nearest(junctions, from), end = nearest(junctions, to)
  while start != end {
    invariant start >= 0 and end >= 0
    decreases start + end

    if start > end {
      outward.push(junctions[start].at)
      start = junctions[start].inward
    } else {
      homeward.push(junctions[end].at)
      end = junctions[end].inward
    }
  }

  outward + [junctions[start].at] + homeward.reversed()
}

// Bends a straight track. Every worm bends it the same way, so they share their tunnels.
pub fn wind(track: Vec2) -> Vec2 {
  track + vec2(sin(track.y * 0.24) * 2.4, sin(track.x * 0.25) * 0.7)
}

// Points all along the passages.
pub fn trace_all() -> List<Vec2> {
  junctions.flat_map(
    junction => List.filled_by(
      40,
      step => wind(junction.at.mix(junctions[junction.inward].at, F32(step) / 40)),
    )
  )
}
