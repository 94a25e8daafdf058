// Suggests a next move, from the card's own solution.
import ./cards { Goal }
import ./fold { Fold, LayerCount }
import ./folding { Folding, Move }
import ./paper { Paper }
import ./picture { Picture }

// The player may have made the solution's folds in another order, or be looking at the back. So
// this tries each tail of the solution from both sides, and starts on the shortest that works.
pub fn next_move(goal: Goal, folding: Folding) -> Move? {
  var routes = List<List<Move>>()
  for start in 0..=goal.solution.size {
    // The player can't have got further than this, and a friend's solution may be very long.
    if goal.solution[..start].count(move => move is :fold(_)) > folding.fold_count() { break }

    tail: List<Move> = goal.solution[start..]
    for moves in [tail, [Move.turn_over] + tail] {
      if route(moves, goal, folding) is some(found) { routes.push(found) }
    }
  }

  trimmed(try (try routes.min_by(it => it.size)).first(), folding.paper)
}

// A link may ask for more layers than there are, and a hint has to name the number that's lifted.
fn trimmed(move: Move, paper: Paper) -> Move {
  :fold(fold) = move else return move
  :top(layers, spot) = fold.grip else return move
  there =
    LayerCount.of(paper.stack_at(spot).size) else panic("a fold that was made had paper to pinch")
  :fold(Fold { ..fold, grip: :top(min(layers, there), spot) })
}

// The moves that can be made, if they end at the picture. A fold that's already there misses the
// paper, and so is passed over.
fn route(moves: [Move], goal: Goal, folding: Folding) -> List<Move>? {
  var paper = copy folding.paper, made = List<Move>()
  for move in moves {
    paper = move.made_on(paper, folding.stance) catch _ { continue }
    made.push(move)
  }

  shown = Picture { colors: paper.colors() }
  is_match = shown.colors.size == goal.picture.colors.size
    and picture.compare(shown, goal.picture).is_match()
  if is_match { made } else { none }
}
