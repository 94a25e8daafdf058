import ./helpers/samples { Opening, Try, from_next_seat }

test "any game at a quarter turn is that game as it's seen from the next seat" (
  opening: Opening,
  tries: [Try; 3],
) {
  var folding = opening.made()
  for attempt in tries { attempt.play(edit folding) }
  var seen = folding.moves()
  for quarter_turns in 0..4 {
    expect turned_moves(folding.moves(), quarter_turns) == seen
    seen = from_next_seat(seen)
  }
}
