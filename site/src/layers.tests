import ./helpers/samples { replayed }

test "pieces of paper are separate layers even if they have the same color" {
  // Two corners are folded in, and each is a red triangle of 8 squares.
  paper = replayed(:square, "se.-4_sw.-4").paper
  found = layers_of(paper.scraps)
  expect found.map(layer => (layer.side, layer.tiles.size))
    == [(:white, 192), (:red, 32), (:red, 32)]

  // Each leg has 4 edges, and the long side has 8.
  expect outline_of(found[1].tiles).size == 16
}
