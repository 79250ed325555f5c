const dry = Grain { soil: :loam, wetness: 49 }
const wet = Grain { soil: :loam, wetness: 50 }

test "a tunnel's roof holds while it's wet" {
  roof = Footing { is_undercut: true, left: :level, right: :level, neighbors: 5 }
  expect wet.next_move(roof, true) == :stay
  expect dry.next_move(roof, true) == :down
}

test "a grain on a peak can fall to either side" {
  peak = Footing { is_undercut: false, left: :steep, right: :steep, neighbors: 1 }
  grain = each(dry, wet)
  expect grain.next_move(peak, true) == :left
  expect grain.next_move(peak, false) == :right
}
