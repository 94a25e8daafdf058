// Suggests a next move, from the card's own solution. It lists the places in that solution where
// the player may be, and tries the rest of it from each. Those that end at the picture are routes,
// and the hint is the first move of the best one.
import ./cards { Goal }
import ./folding { Folding, Move, Step }
import ./grid { Crease }
import ./paper { Paper }
import ./picture { Picture }
import ./rotation

// The move to make, after so many presses of Undo.
pub data Hint { undos: Int, move: Move }

pub fn Hint.move_now(self) -> Move? {
  if @undos == 0 { @move } else { none }
}

// A solution, cut in two where the player may be.
data Place { done: List<Move>, ahead: List<Move> }

// Moves that lead from the paper on the table to the picture.
data Route { moves: List<Move>, is_in_par: Bool }

// The hint for the paper on the table, or else for the latest one before it that has a hint. A
// paper that shows the picture has none.
pub fn nearest(goal: Goal, folding: Folding) -> Hint {
  var earlier = copy folding
  loop {
    if not shows_picture(earlier.paper, goal) {
      if best_route(goal, earlier) is some(route) {
        return Hint { undos: folding.steps.size - earlier.steps.size, move: route.moves[0] }
      }

      // A paper with no route has none from its other side either.
      while earlier.steps.last()?.move == :turn_over { earlier.undo() }
    }

    if earlier.steps.is_empty() {
      panic("a fresh sheet has a hint, since every card needs a fold")
    }

    earlier.undo()
  }
}

// A picture counts at any quarter turn, and so does its solution. The first of these wins:
//
// 1. The card's own way up, if it ends in par.
// 2. Another way up that the player has followed exactly so far, and so ends at par.
// 3. The card's own way up, over par.
// 4. Any other way up.
//
// Finding routes is slow, so each is only looked for once those before it have failed.
fn best_route(goal: Goal, folding: Folding) -> Route? {
  own = shortest_route(places_in(goal.solution, folding), goal, folding)
  if own?.is_in_par == true { return own }

  others = other_ways_up(goal, folding).flat_map(solution => places_in(solution, folding))
  if others.first_where(place => place.is_exact(folding)) is some(place) {
    return Route { moves: place.ahead, is_in_par: true }
  }

  own else shortest_route(others, goal, folding)
}

// One that ends in par counts as shorter than any that doesn't.
fn shortest_route(places: [Place], goal: Goal, folding: Folding) -> Route? {
  places
    .filter_map(place => place.route(goal, folding))
    .min_by(route => (not route.is_in_par, route.moves.size))
}

// The solution at each other quarter turn that has the player's last crease.
fn other_ways_up(goal: Goal, folding: Folding) -> List<List<Move>> {
  last = creases_of(folding.moves()).last() else return []
  [1, 2, 3]
    .map(turns => rotation.turned_moves(goal.solution, turns))
    .filter(solution => creases_of(solution).has(last))
}

// The player may have made the solution's folds in another order, or be looking at the back. So
// each cut gives two places, one for either side.
fn places_in(solution: [Move], folding: Folding) -> List<Place> {
  cuts_in(solution, folding).flat_map(cut => {
    place = Place { done: copy solution[..cut], ahead: copy solution[cut..] }
    [place, place.turned_over()]
  })
}

// The turn is taken from the moves ahead if they begin with one. Otherwise they turn back first.
fn Place.turned_over(self) -> Place {
  ahead: List<Move> = if @ahead.first() == :turn_over {
    @ahead[1..]
  } else {
    [Move.turn_over] + @ahead
  }

  Place { done: @done + [Move.turn_over], ahead }
}

// A friend's solution may be too long to cut everywhere. The player is after no more folds than
// they've made, unless a route has passed over some. Then they're just after one on their last
// crease. So whoever follows a hint still has the rest of its route.
fn cuts_in(solution: [Move], folding: Folding) -> List<Int> {
  var furthest = 0
  for step in folding.steps { furthest += most_moves_taken(step, solution[furthest..]) }

  (folds_made, last) = (folding.fold_count(), creases_of(folding.moves()).last())
  var cuts: List<Int> = [0], folds = 0
  for at, move in solution[..furthest] {
    fold = move.fold_made() else continue
    folds += 1
    if folds <= folds_made or fold.crease == last { cuts.push(at + 1) }
  }

  cuts
}

// How many of the moves one step can have got the player through. A route only passes over folds
// that are refused, so it stops at the first like theirs on one face or the other.
fn most_moves_taken(step: Step, moves: [Move]) -> Int {
  made = step.move.fold_made() else return 0
  var stops = Map<Bool, Int>(), is_turned = false
  for at, move in moves {
    if move == :turn_over { is_turned = not is_turned }
    fold = move.fold_made() else continue
    if fold.crease != made.crease or stops.has(is_turned) { continue }
    _ = fold.made_on(step.before) catch _ { continue }
    stops[is_turned] = at
  }

  // A fold of the player's own may stand for the next one, whatever that is.
  stop = stops.values().max() else moves.find_where(move => move is :fold(_)) else return 0
  stop + 1
}

// Whether the player has the very paper that the solution has here, after as many folds.
fn Place.is_exact(self, folding: Folding) -> Bool {
  if creases_of(@done).size != folding.fold_count() { return false }
  start = Folding.of(folding.stance, @done) catch _ {
    panic("a solution can be made at any quarter turn")
  }

  start.paper == folding.paper
}

// The moves ahead that can be made, if they end at the picture. A fold that's already there misses
// the paper, and so is passed over. The turns on either side of it then cancel out.
fn Place.route(self, goal: Goal, folding: Folding) -> Route? {
  var paper = copy folding.paper, moves = List<Move>()
  for move in @ahead {
    paper = move.made_on(paper, folding.stance) catch _ { continue }
    if move == :turn_over and moves.last() == move { _ = moves.pop() } else { moves.push(move) }
  }

  if not shows_picture(paper, goal) { return none }
  Route { moves, is_in_par: folding.fold_count() + creases_of(moves).size <= goal.par }
}

fn creases_of(moves: [Move]) -> List<Crease> { moves.filter_map(move => move.fold_made()?.crease) }

// Comparing is slow, and counting the tiles rules out most papers.
fn shows_picture(paper: Paper, goal: Goal) -> Bool {
  shown = Picture.of(paper)
  tally(shown) == tally(goal.picture) and picture.compare(shown, goal.picture).is_match()
}

// How many tiles there are, and how many of them are red.
fn tally(shown: Picture) -> (Int, Int) {
  (shown.colors.size, shown.colors.count((_, side) => side == :red))
}
