import math { pi }

test "a part is turned, then mirrored, then moved, and leaves later shapes alone" {
  var brush = Brush()
  brush.part(
    vec2(100, 50),
    F32(pi) / 2,
    scale: vec2(-1, 1),
    (edit part) => part.disc(vec2(3, -4), 1, flat(0)),
  )
  brush.disc(vec2(3, -4), 1, flat(0))
  expect (brush.shapes[0].center - vec2(96, 53)).length() < 0.001
  expect brush.shapes[1].center == vec2(3, -4)
}
