fn dragged(stance: Stance, from: (F64, F64), to: (F64, F64), lift: Lift = :all) -> Fold? {
  start = Vector { x: from.0, y: from.1 }
  pinch = try spot_near(start, Paper(), stance)
  Drag { pinch, from: start, to: Vector { x: to.0, y: to.1 } }.fold(Paper(), stance, lift)
}

test "a corner that's dragged roughly to the center is folded exactly there" {
  fold =
    dragged(:square, each((-8.0, -8.0), (-7.2, -7.6), (-8.6, -8.4)), each((0.0, 0.0), (-0.7, 0.4)))
  expect fold?.crease == Crease { toward: :se, offset: -4 }
}

test "on a diamond, straight down is along the sheet's diagonal" {
  expect dragged(:diamond, (0.0, -11.0), (0.3, 11.0))?.crease == Crease { toward: :se, offset: 0 }
}

test "a click, or a drag from the bare table, is no fold" {
  expect dragged(:square, (1.0, 1.0), (1.3, 1.2)) is none
  expect dragged(:square, (-11.0, 0.0), (0.0, 0.0)) is none
}

test "a short drag from an edge folds the first row of squares" {
  expect dragged(:square, (-8.0, 1.0), (-7.0, 1.0))?.crease == Crease { toward: :e, offset: -3 }
}

test "a fold records the layers that were there to lift" {
  fold = dragged(:square, (-7.8, 1.0), (0.0, 1.0), lift: :top(3))
  expect fold?.grip == :top(1, Spot { column: -4, row: 0, quarter: :left })
}
