test "a crease mirrors a point across itself" {
  corner = Point { x: -8, y: -8 }
  expect Crease { toward: :e, offset: -1 }.mirror(corner) == Point { x: 4, y: -8 }
  expect Crease { toward: :n, offset: 0 }.mirror(corner) == Point { x: -8, y: 8 }
  expect Crease { toward: :se, offset: -4 }.mirror(corner) == Point { x: 0, y: 0 }
  expect Crease { toward: :sw, offset: 0 }.mirror(Point { x: 8, y: -2 }) == Point { x: -2, y: 8 }
}

test "mirroring twice puts a tile back" (
  column: i8,
  row: i8,
  quarter: Quarter,
  toward: Direction,
  offset: i8,
) {
  tile = Spot { column, row, quarter }.tile()
  crease = Crease { toward, offset }
  expect tile.mirrored(crease).is_behind(crease) != tile.is_behind(crease)
  expect tile.mirrored(crease).mirrored(crease) == tile
}

test "the top quarter of a square has its base along the top" {
  tile = Spot { column: -1, row: 2, quarter: :top }.tile()
  expect tile.corners() == [Point { x: -1, y: 5 }, Point { x: -2, y: 4 }, Point { x: 0, y: 4 }]
}
