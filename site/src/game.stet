// The card that's being played, and the paper that's on the table.
import ./cards
import ./folding { Folding, Move }
import ./motion
import ./picture { Picture }

pub var card = cards.deck[0]
pub var folding = Folding(@card.stance)
pub var is_comparing = false

live shown = Picture { colors: @folding.paper.colors() }
pub live comparison = @card.goal.map(goal => picture.compare(@shown, goal.picture))
pub live is_solved = @comparison?.is_match() else false

// This is an easy mistake to make by turning the paper over, and a hard one to spot.
pub live is_mirror_image = not @is_solved
  and @card.goal is some(goal)
  and picture.compare(@shown, goal.picture.mirrored(:e)).is_match()

pub fn toggle_comparing() { @is_comparing = not @is_comparing }

// The table only offers moves that the rules allow.
pub fn make(move: Move, from_angle: F64 = 0.0) {
  @folding.make(move) catch _ { panic("a refused move was offered") }
  show_last_step(from_angle)
}

pub fn undo() {
  step = @folding.steps.last() else return
  motion.backward([step], @card.stance)
  @folding.undo()
}

pub fn redo() {
  if @folding.undone.is_empty() { return }
  @folding.redo()
  show_last_step(0.0)
}

pub fn start_over() {
  motion.backward(@folding.steps, @card.stance)
  @folding.start_over()
}

fn show_last_step(from_angle: F64) {
  if @folding.steps.last() is some(step) {
    motion.forward(step, @card.stance, from_angle: from_angle)
  }
}
