// Suggests a next move, from the card's own solution.
import ./cards { Goal }
import ./folding { Folding, Move, Step }
import ./grid { Crease }
import ./paper { Paper }
import ./picture { Picture }
import ./rotation

// The move to make, after so many presses of Undo.
pub data Hint { undos: Int, move: Move }

pub fn Hint.move_now(self) -> Move? {
  if @undos == 0 { @move } else { none }
}

// The hint for the paper on the table, or else for the latest one before it that has a hint. A
// paper that shows the picture has none.
pub fn nearest(goal: Goal, folding: Folding) -> Hint {
  var earlier = copy folding, is_ruled_out = false
  for undos in 0..=folding.steps.size {
    if not is_ruled_out and not shows_picture(earlier.paper, goal) {
      if best_route(goal, earlier) is some(moves) {
        return Hint { undos, move: trimmed(moves[0], earlier.paper) }
      }

      is_ruled_out = true
    }

    // A paper with no route has none from its other side either.
    is_ruled_out = is_ruled_out and earlier.steps.last()?.move == :turn_over
    earlier.undo()
  }

  panic("a fresh sheet has a hint, since every card needs a fold")
}

// A picture counts at any quarter turn, and so does its solution. The card's own way up comes
// first, unless that would take a right start over par.
fn best_route(goal: Goal, folding: Folding) -> List<Move>? {
  own = shortest(routes_along(goal.solution, goal, folding), goal, folding)
  if own is some(moves) and is_in_par(moves, goal, folding) { return own }

  // Finding routes is slow, so it's only done for a way up that has the player's last crease.
  last = creases_of(folding.moves()).last() else return own
  others = [1, 2, 3]
    .map(turns => rotation.turned_moves(goal.solution, turns))
    .filter(solution => creases_of(solution).has(last))
  for solution in others {
    if rest_of(solution, folding) is some(rest) { return route(rest, goal, folding) }
  }

  if own is not none { return own }
  shortest(others.flat_map(solution => routes_along(solution, goal, folding)), goal, folding)
}

fn shortest(routes: [List<Move>], goal: Goal, folding: Folding) -> List<Move>? {
  routes.min_by(moves => (not is_in_par(moves, goal, folding), moves.size))
}

fn is_in_par(moves: [Move], goal: Goal, folding: Folding) -> Bool {
  folding.fold_count() + count_folds(moves) <= goal.par
}

// What's left to do, if the player has made just the solution's first folds.
fn rest_of(solution: [Move], folding: Folding) -> List<Move>? {
  var start = Folding(folding.stance)
  while start.fold_count() < folding.fold_count() {
    start.make(try solution.get(start.steps.size)) catch _ {
      panic("a solution can be made at any quarter turn")
    }
  }

  rest: List<Move> = solution[start.steps.size..]
  if start.paper == folding.paper { return rest }
  back = start.paper.turned_over(folding.stance.turning_axis())
  if back == folding.paper { [Move.turn_over] + rest } else { none }
}

// The player may have made the solution's folds in another order, or be looking at the back. So
// this tries each tail of the solution from both sides.
fn routes_along(solution: [Move], goal: Goal, folding: Folding) -> List<List<Move>> {
  var routes = List<List<Move>>()
  for start in places_reached(solution, folding) {
    tail: List<Move> = solution[start..]
    for moves in [tail, [Move.turn_over] + tail] {
      if route(moves, goal, folding) is some(found) { routes.push(found) }
    }
  }

  routes
}

// Where in the solution the player may be, since a friend's may be too long to try every tail. It's
// after no more folds than they've made, unless a route has passed over some. Then it's just after
// one on their last crease. So whoever follows a hint still has the rest of its route.
fn places_reached(solution: [Move], folding: Folding) -> List<Int> {
  var furthest = 0
  for step in folding.steps { furthest += most_moves_taken(step, solution[furthest..]) }

  (folds_made, last) = (folding.fold_count(), creases_of(folding.moves()).last())
  var places: List<Int> = [0], folds = 0
  for at, move in solution[..furthest] {
    fold = move.fold_made() else continue
    folds += 1
    if folds <= folds_made or fold.crease == last { places.push(at + 1) }
  }

  places
}

// How many of the moves one step can have got the player through. A route only passes over folds
// that are refused, so it stops at the first like theirs on one face or the other.
fn most_moves_taken(step: Step, moves: [Move]) -> Int {
  made = step.move.fold_made() else return 0
  var stops = Map<Bool, Int>(), is_turned = false
  for at, move in moves {
    if move == :turn_over { is_turned = not is_turned }
    fold = move.fold_made() else continue
    if fold.crease != made.crease or stops.has(is_turned) { continue }
    _ = fold.made_on(step.before) catch _ { continue }
    stops[is_turned] = at
  }

  // A fold of the player's own may stand for the next one, whatever that is.
  stop = stops.values().max() else moves.find_where(move => move is :fold(_)) else return 0
  stop + 1
}

fn creases_of(moves: [Move]) -> List<Crease> { moves.filter_map(move => move.fold_made()?.crease) }

fn count_folds(moves: [Move]) -> Int { moves.count(move => move is :fold(_)) }

// A fold's Lift may be more layers than there are, and a hint has to name the number that's lifted.
fn trimmed(move: Move, paper: Paper) -> Move {
  if move is :fold(fold) { :fold(fold.trimmed(paper)) } else { move }
}

// The moves that can be made, if they end at the picture. A fold that's already there misses the
// paper, and so is passed over. The turns on either side of it then cancel out.
fn route(moves: [Move], goal: Goal, folding: Folding) -> List<Move>? {
  var paper = copy folding.paper, made = List<Move>()
  for move in moves {
    paper = move.made_on(paper, folding.stance) catch _ { continue }
    if move == :turn_over and made.last() == move { _ = made.pop() } else { made.push(move) }
  }

  if shows_picture(paper, goal) { made } else { none }
}

fn shows_picture(paper: Paper, goal: Goal) -> Bool {
  shown = Picture { colors: paper.colors() }
  shown.colors.size == goal.picture.colors.size and picture.compare(shown, goal.picture).is_match()
}
