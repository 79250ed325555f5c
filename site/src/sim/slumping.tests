import ../rules/grain { Grain }

test "a wet tower and a floating clod come down, but a low bank and a tunnel stand" {
  var dice = Dice(1)
  var ground = Ground((x, y) => {
    (is_tower, is_clod) = (100 <= x < 110 and y > 80, 200 <= x < 212 and 120 < y < 130)
    (is_bank, is_shaft) = (x >= 400 and y >= 144, 300 <= x < 305 and y < 190)
    if is_tower or is_clod or is_bank or (y >= 150 and not is_shaft) {
      Grain { soil: :clay, wetness: 100 }
    } else {
      none
    }
  })

  for _ in 0..20 * 60 {
    step(edit ground, edit dice)
    ground.step(edit dice)
  }

  expect ground.tops[105] > 120 and ground.tops[205] > 140
  expect ground.tops[302] == 190 and ground.tops[400] == 144
}
