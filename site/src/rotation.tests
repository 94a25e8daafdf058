import ./helpers/samples { Opening, Try, from_next_seat }

test "any game at a quarter turn is that game as it's seen from the next seat" (
  opening: Opening,
  tries: [Try; 3],
) {
  moves = opening.played(tries).moves()
  var seen = copy moves
  for quarter_turns in 0..4 {
    expect turned_moves(moves, quarter_turns) == seen
    seen = from_next_seat(seen)
  }
}
