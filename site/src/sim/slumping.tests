import ../rules/grain { Grain }

test "a wet tower and a floating clod come down, but a low bank and a tunnel stand" {
  var dice = Dice(1)
  var ground = Ground((x, y) => {
    (is_tower, is_clod) = (100 <= x < 110 and y > 80, 200 <= x < 212 and 120 < y < 130)
    (is_bank, is_shaft) = (x >= 400 and y >= 144, 300 <= x < 305 and y < 190)
    if is_tower or is_clod or is_bank or (y >= 150 and not is_shaft) {
      Grain { soil: :clay, wetness: 100 }
    } else {
      none
    }
  })

  for _ in 0..20 * 60 {
    step(edit ground, edit dice)
    ground.step(edit dice)
  }

  expect ground.tops[105] > 120 and ground.tops[205] > 140
  expect ground.tops[302] == 190

  // The bank loses just its corner, which has only three neighbors to cling to.
  expect ground.tops[400..403] == [145, 144, 144]
}

test "threads and a hanging clod topple at once, but a lower peak and a wall between shafts stand" {
  var dice = Dice(1)
  var ground = Ground((x, y) => {
    top = match x {
      0 | 100 | 479 => 60
      200 => 130
      300..=304 | 308..=312 | 400..=412 => 200
      else => 150
    }

    is_clod = 405 <= x < 408 and 150 <= y < 154
    if y >= top or is_clod { Grain { soil: :clay, wetness: 100 } } else { none }
  })

  topple_threads(edit ground, edit dice)
  expect [0, 100, 479, 200].all(x => ground.tops[x] == 130)
  expect ground.tops[305..308] == [150, 150, 150]
  expect ground.tops[405..408] == [200, 200, 200]
  expect ground.earth.airborne.size == 3 * 70 + 12
}
