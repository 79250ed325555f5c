test "the way from the parlor to the bedroom goes down the passage between them" {
  stops: List<Vec2> = [
    vec2(290, 196), vec2(252, 196), vec2(238, 212), vec2(220, 228), vec2(185, 228),
  ]
  expect route(vec2(295, 190), vec2(180, 220)) == stops + [vec2(180, 220)]
  expect route(vec2(180, 220), vec2(295, 190)) == stops.reversed() + [vec2(295, 190)]
}
