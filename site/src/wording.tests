import ./grid { Crease, Direction }

test "directions are given as the player sees them" {
  ways = Direction.all.map(toward => Fold { crease: Crease { toward, offset: 0 } })
  expect ways.map(fold => heading(fold, :square)) == [
    "to the right", "down and to the right", "down", "down and to the left",
    "to the left", "up and to the left", "up", "up and to the right",
  ]
  expect heading(ways[1], :diamond) == "down" and heading(ways[7], :diamond) == "to the right"
}
