// The card that's being played, and the paper that's on the table.
import ./cards
import ./folding { Folding, Move }
import ./motion

pub var card = cards.deck[0]
pub var folding = Folding(@card.stance)

// The table only offers moves that the rules allow.
pub fn make(move: Move, from_angle: F64 = 0.0) {
  @folding.make(move) catch _ { panic("a refused move was offered") }
  show_last_step(from_angle)
}

pub fn undo() {
  step = @folding.steps.last() else return
  motion.backward([step], @card.stance)
  @folding.undo()
}

pub fn redo() {
  if @folding.undone.is_empty() { return }
  @folding.redo()
  show_last_step(0.0)
}

pub fn start_over() {
  motion.backward(@folding.steps, @card.stance)
  @folding.start_over()
}

fn show_last_step(from_angle: F64) {
  if @folding.steps.last() is some(step) {
    motion.forward(step, @card.stance, from_angle: from_angle)
  }
}
