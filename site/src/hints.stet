// Suggests a next move, from the card's own solution.
import ./cards { Goal }
import ./folding { Move, Stance }
import ./paper { Paper }
import ./picture { Picture }

// The player may have made the solution's folds in another order, or be looking at the back. So
// this tries each tail of the solution from both sides, and starts on the shortest that works.
pub fn next_move(goal: Goal, paper: Paper, stance: Stance) -> Move? {
  var routes = List<List<Move>>()
  for start in 0..=goal.solution.size {
    tail: List<Move> = goal.solution[start..]
    for moves in [tail, [Move.turn_over] + tail] {
      if route(moves, goal, paper, stance) is some(found) { routes.push(found) }
    }
  }

  try (try routes.min_by(it => it.size)).first()
}

// The moves that can be made, if they end at the picture. A fold that's already there misses the
// paper, and so is passed over.
fn route(moves: [Move], goal: Goal, start: Paper, stance: Stance) -> List<Move>? {
  var paper = copy start, made = List<Move>()
  for move in moves {
    paper = move.made_on(paper, stance) catch _ { continue }
    made.push(move)
  }

  shown = Picture { colors: paper.colors() }
  is_match = shown.colors.size == goal.picture.colors.size
    and picture.compare(shown, goal.picture).is_match()
  if is_match { made } else { none }
}
