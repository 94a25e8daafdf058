// A sheet together with the moves that have been made on it, which can be undone and redone.
import ./fold { Fold }
import ./grid { Crease }
import ./paper { Paper, Refusal }

// How the sheet is set down in front of the player: on an edge, or on a corner.
pub type Stance = square | diamond

// The paper is always turned over from left to right, as the player sees it.
pub fn Stance.turning_axis(self) -> Crease {
  Crease { toward: if self == :square { :e } else { :ne }, offset: 0 }
}

pub type Move = fold(Fold) | turn_over

pub fn Move.fold_made(self) -> Fold? {
  if self is :fold(fold) { fold } else { none }
}

pub fn Move.made_on(self, paper: Paper, stance: Stance) -> Paper fails Refusal {
  claim if self == :turn_over { succeeds and result.is_back_of(paper, stance.turning_axis()) }

  match self {
    :fold(fold) => fold.made_on(paper)
    :turn_over => paper.turned_over(stance.turning_axis())
  }
}

pub data Step { before: Paper, move: Move }

pub fn Step.after(self, stance: Stance) -> Paper {
  @move.made_on(@before, stance) catch _ { panic("only moves that were allowed become steps") }
}

// `undone` has the moves that Redo would make, with the next one last.
pub type Folding {
  pub readonly stance: Stance,
  pub readonly steps: List<Step>,
  pub readonly paper: Paper,
  pub readonly undone: List<Move>,
}
  // The steps lead from an open sheet to the paper that's on the table, with nothing left out.
  claim paper_after(@steps, @paper, 0).is_open()
  claim every i in 0..@steps.size {
    leads_to(@steps[i], @stance, paper_after(@steps, @paper, i + 1))
  }
  claim every method { @stance == old @stance }

pub spec fn paper_after(steps: [Step], last: Paper, count: Int) -> Paper {
  if 0 <= count < steps.size { steps[count].before } else { last }
}

// `returns _` adds that the move doesn't panic, which the diagrams' proof needs.
spec fn leads_to(step: Step, stance: Stance, after: Paper) -> Bool {
  step.move.made_on(step.before, stance) returns _
    and step.move.made_on(step.before, stance) returns paper
    and identical(paper, after)
}

pub fn Folding.new(stance: Stance) -> Folding {
  claim result.steps.is_empty() and result.undone.is_empty() and result.stance == stance

  Folding { stance, steps: [], paper: Paper(), undone: [] }
}

pub fn Folding.of(stance: Stance, moves: [Move]) -> Folding fails Refusal {
  claim if succeeds { result.moves() == moves and result.stance == stance }

  var folding = Folding(stance)
  for move in moves { folding.make(move) }

  folding
}

pub fn Folding.moves(self) -> List<Move> { @steps.map(step => step.move) }

pub fn Folding.fold_count(self) -> Int { count_folds(@steps) }

fn count_folds(steps: [Step]) -> Int { steps.count(step => step.move is :fold(_)) }

pub fn Folding.make(edit self, move: Move) fails Refusal {
  claim succeeds == (move.made_on(old @paper, @stance) succeeds)
  claim if fails { identical(self, old self) } else { @moves() == old @moves() + [move] }

  // A fold that was undone can't come back once another has been made in its place.
  claim if succeeds { @undone.is_empty() }

  after = move.made_on(@paper, @stance)
  @steps.push(Step { before: replace(edit @paper, after), move })
  @undone.clear()
}

pub fn Folding.undo(edit self) {
  claim @moves() == (old @moves())[..max(old @steps.size - 1, 0)]
  claim @moves() + @undone.reversed() == old @moves() + (old @undone).reversed()

  step = @steps.pop() else return
  @paper = step.before
  @undone.push(step.move)
}

pub fn Folding.redo(edit self) {
  claim @moves() + @undone.reversed() == old @moves() + (old @undone).reversed()
  claim @undone.size == max(old @undone.size - 1, 0)

  move = @undone.pop() else return
  after = move.made_on(@paper, @stance) catch _ { panic("an undone move was made from this paper") }
  @steps.push(Step { before: replace(edit @paper, after), move })
}

// The moves that Redo would make, with the next one first.
pub fn Folding.moves_ahead(self) -> List<Move> { @undone.reversed() }

// Gives Redo these moves to make. It's refused unless every one of them can be made.
pub fn Folding.set_moves_ahead(edit self, moves: [Move]) fails Refusal {
  claim identical(@steps, old @steps) and identical(@paper, old @paper)
  claim if fails { identical(self, old self) } else { @moves_ahead() == moves }

  var paper = copy @paper
  for move in moves { paper = move.made_on(paper, @stance) }
  @undone = moves.reversed()
}

// Undoes every move, so Redo can still bring them all back.
pub fn Folding.start_over(edit self) {
  claim @steps.is_empty() and @undone.reversed() == old @moves() + (old @undone).reversed()

  while not @steps.is_empty() { @undo() }
}

// The first fold that can't be made without the one that was to go. It has the number that it had.
pub data Hindrance { number: Int, refusal: Refusal }

// Leaves out one fold, and makes the moves after it again. Folds are numbered from 1, as their
// diagrams are.
pub fn Folding.without_fold(self, number: Int) -> Folding fails Hindrance {
  require 1 <= number <= @fold_count()

  // Just that fold goes, and Redo is forgotten.
  spec at = @place_of_fold(number)
  claim if succeeds {
    result.moves() == @moves()[..at] + @moves()[at + 1..]
      and result.stance == @stance
      and result.undone.is_empty()
  }

  // No other fold is lost, and no turn.
  claim if succeeds {
    result.fold_count() == @fold_count() - 1
      and result.moves().count(it => it == :turn_over) == @moves().count(it => it == :turn_over)
  }

  // It's refused only if a later fold is, for the reason given, once those before it are made.
  claim if fails Hindrance { number: stuck, refusal } {
    any later in at + 1..@steps.size {
      is_fold_number(@steps, later, stuck) and any so_far: Folding {
        so_far.stance == @stance
          and so_far.moves() == @moves()[..at] + @moves()[at + 1..later]
          and @steps[later].move.made_on(so_far.paper, @stance) fails reason
          and reason == refusal
      }
    }
  }

  gap = @place_of_fold(number)
  var shorter = Folding {
    stance: @stance,
    steps: @steps[..gap],
    paper: @steps[gap].before,
    undone: [],
  }

  for later in gap + 1..@steps.size {
    invariant shorter.moves() == @moves()[..gap] + @moves()[gap + 1..later]

    shorter.make(@steps[later].move) catch refusal {
      fail Hindrance { number: count_folds(@steps[..later]) + 1, refusal }
    }
  }

  shorter
}

// Where that fold is among the steps, which include turns.
fn Folding.place_of_fold(self, number: Int) -> Int {
  require 1 <= number <= @fold_count()
  claim 0 <= result < @steps.size and is_fold_number(@steps, result, number)

  var folds_seen = 0
  for at, step in @steps {
    if step.move is :fold(_) { folds_seen += 1 }
    if folds_seen == number { return at }
  }

  panic("there are at least that many folds")
}

spec fn is_fold_number(steps: [Step], at: Int, number: Int) -> Bool {
  steps[at].move is :fold(_) and count_folds(steps[..at]) == number - 1
}
