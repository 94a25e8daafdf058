// The card that's being played, and the paper that's on the table.
import ./cards
import ./folding { Folding, Move }

pub var card = cards.deck[0]
pub var folding = Folding(@card.stance)

// The table only offers moves that the rules allow.
pub fn make(move: Move) {
  @folding.make(move) catch _ { panic("a refused move was offered") }
}

pub fn undo() { @folding.undo() }
pub fn redo() { @folding.redo() }
pub fn start_over() { @folding.start_over() }
