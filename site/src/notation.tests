import ./lift { Grip }

test "a move reads back as it was written" (
  toward: Direction,
  offset: i16,
  layers: u8,
  column: i16,
  row: i16,
  quarter: Quarter,
) {
  grip: Grip = if layers == 0 { :all } else { :top(Int(layers), Spot { column, row, quarter }) }
  moves: List<Move> = [:turn_over, :fold(Fold { crease: Crease { toward, offset }, grip })]
  expect read_moves(write(moves)) == moves
}

test "no text is no moves" { expect replay(:square, "")?.steps == [] }

test "text that's damaged, or that breaks the rules, isn't replayed" {
  expect replay(:square, "e.0_w.-3.1.3.0.top") is not none
  text = each(
    "e",
    "e.0_",
    "up.0",
    "e.9",
    "e.0_w.-3.0.3.0.top",
    "e.0_e.1.1.0.0.top",
    "e.0.1.9223372036854775807.0.top",
  )
  expect replay(:square, text) is none
}
