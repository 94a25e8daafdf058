import ./grid { Crease, Direction }

type Choice = fold(toward: Direction, offset: i8) | turn_over | undo | redo

test "whatever was done and undone, following the diagrams makes the same paper" (
  stance: Stance,
  choices: [Choice; 12],
) {
  var folding = Folding(stance)
  for choice in choices {
    match choice {
      :fold(toward, offset) => _ = folding.make(:fold(Fold {
        crease: Crease { toward, offset: offset % 4 },
      })) catch _ {}
      :turn_over => folding.make(:turn_over)
      :undo => folding.undo()
      :redo => folding.redo()
    }
  }

  written = instructions(folding)
  var by_hand = Folding(stance)
  for diagram in written.diagrams {
    if diagram.turns_over_first { by_hand.make(:turn_over) }
    expect by_hand.paper == diagram.paper
    by_hand.make(:fold(diagram.fold))
  }

  if written.turns_over_last { by_hand.make(:turn_over) }
  expect by_hand.paper == folding.paper and by_hand.moves() == written.moves()
}
