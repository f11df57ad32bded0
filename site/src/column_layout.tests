test "the axis has round depths, inside the well" {
  expect Scale { top: 1210, bottom: 2790, height: 600 }.ticks()
    == [1400, 1600, 1800, 2000, 2200, 2400, 2600]
  expect Scale { top: 7, bottom: 7.03, height: 600 }.ticks() == [7, 7.01, 7.02, 7.03]
}

test "any well fits its column" (a: Depth, b: Depth) {
  scale = Scale { top: min(a, b), bottom: max(a, b), height: 600 }
  expect 1 <= scale.ticks().size <= 12
  expect scale.ticks().all(tick => 0.0 <= scale.y(tick) <= 600.0)
}

test "labels are moved only as far as they have to be" {
  expect spread([10.0, 12.0, 300.0, 595.0, 600.0], 600) == [10.0, 28.0, 300.0, 582.0, 600.0]
}
