import ./grid { Direction }

fn across(toward: Direction, offset: Int) -> Move {
  :fold(Fold { crease: Crease { toward, offset } })
}

test "undo takes back the last move, and redo makes it again" {
  var folding = Folding.of(:square, [across(:e, 0), :turn_over, across(:s, 0)])
  finished = folding.paper
  folding.undo()
  expect folding.moves() == [across(:e, 0), :turn_over] and folding.fold_count() == 1
  expect folding.paper.colors().size == 128
  folding.redo()
  expect folding.paper == finished and folding.undone.is_empty()
}

test "a new move forgets what was undone, but a refused one doesn't" {
  var folding = Folding.of(:square, [across(:e, 0)])
  folding.undo()
  expect folding.make(across(:e, 7)) fails Refusal.misses
  expect folding.undone == [across(:e, 0)]
  folding.make(across(:s, 0))
  folding.redo()
  expect folding.moves() == [across(:s, 0)]
}

test "starting over opens the sheet, and can be redone a move at a time" {
  var folding = Folding.of(:diamond, [across(:e, 0), across(:s, 0)])
  folding.start_over()
  folding.undo()
  expect folding.paper == Paper()
  folding.redo()
  expect folding.moves() == [across(:e, 0)]
}

test "turning over twice changes nothing" (stance: Stance) {
  once = Folding.of(stance, [across(:se, -3)])
  expect Folding.of(stance, [across(:se, -3), :turn_over, :turn_over]).paper == once.paper
}
