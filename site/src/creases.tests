import ./notation

fn folded(moves: Str) -> Folding {
  notation.replay(:square, moves) else panic("a move was refused")
}

// The bend along each vertical line of the grid that has one, read across the sheet's first row.
fn across_top(moves: Str) -> Text {
  marks = pattern(folded(moves)).filter(((from, to), _) => from.x == to.x and from.y == -8)
  marks
    .map(((from, _), bend) => (from.x, bend.name))
    .sorted()
    .map(((x, name)) => "{name} at {x}")
    .join(", ")
}

test "folding in half twice leaves two valleys and a mountain" {
  expect across_top("e.0_e.2") == "mountain at -4, valley at 0, valley at 4"
  expect pattern(folded("e.0_e.2")).size == 24
}

test "a fold that's made on the red side is a mountain on the white" {
  expect across_top("turn_e.-2") == "mountain at 4"
}

test "a fold that has been opened still leaves a mark, but one that's undone doesn't" {
  expect across_top("e.0_w.0.1.1.0.top") == "reopened at 0"
  var folding = folded("e.0")
  folding.undo()
  expect pattern(folding).is_empty()
}

test "a hem's red comes from the sheet's edge, and the white from beyond what it covers" {
  paper = folded("e.-2").paper
  expect showing(paper, :red).size == 64 and showing(paper, :red).all(tile => tile.tip.x < -4)
  expect showing(paper, :white).size == 128 and showing(paper, :white).all(tile => tile.tip.x > 0)
}
