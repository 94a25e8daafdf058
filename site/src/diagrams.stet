// The numbered diagrams, for folding the same thing by hand.
import ./fold { Fold }
import ./folding { Folding, Move, Stance, paper_after }
import ./paper { Paper, turning_twice_changes_nothing }

// `paper` is what's on the table just before the fold, and so after any turning over.
pub data Diagram { key number: Int, turns_over_first: Bool, paper: Paper, fold: Fold }

pub data Instructions { diagrams: List<Diagram>, turns_over_last: Bool }

// Turning over twice is only a look at the back, so it's left out.
pub fn instructions(folding: Folding) -> Instructions {
  // There's one diagram for each fold that hasn't been undone, in order, and numbered from 1.
  claim result.diagrams.map(it => it.fold) == folding.steps.filter_map(it => it.move.fold_made())
  claim result.diagrams.map(it => it.paper)
    == folding.steps.filter(it => it.move != :turn_over).map(it => it.before)
  claim every i, diagram in result.diagrams { diagram.number == i + 1 }

  // Someone who starts with the open sheet, makes each fold, and turns over just where it says to,
  // has the paper that's in each diagram, and ends with what's on the table.
  spec sheet = paper_after(folding.steps, folding.paper, 0)
  claim every i, diagram in result.diagrams {
    leads_to(sheet, result.diagrams[..i], diagram.turns_over_first, diagram.paper, folding.stance)
  }

  claim leads_to(sheet, result.diagrams, result.turns_over_last, folding.paper, folding.stance)

  var diagrams = List<Diagram>(), is_turned = false
  spec var in_hand = sheet
  for at, step in folding.steps {
    invariant diagrams.map(it => it.fold)
      == folding.steps[..at].filter_map(it => it.move.fold_made())

    invariant is_left_by(sheet, diagrams, in_hand, folding.stance)
    invariant is_shown_as(
      in_hand,
      is_turned,
      paper_after(folding.steps, folding.paper, at),
      folding.stance,
    )

    spec after = paper_after(folding.steps, folding.paper, at + 1)
    prove step.move.made_on(step.before, folding.stance) returns made and identical(made, after)
    match step.move {
      :turn_over => {
        proof if is_turned {
          turning_twice_changes_nothing(in_hand, step.before, after, folding.stance.turning_axis())
        }

        is_turned = not is_turned
      }
      :fold(fold) => {
        diagrams.push(Diagram {
          number: diagrams.size + 1,
          turns_over_first: is_turned,
          paper: step.before,
          fold,
        })

        is_turned = false
        spec in_hand = after
      }
    }
  }

  Instructions { diagrams, turns_over_last: is_turned }
}

// What the diagrams that are `done` leave in the hand becomes `next`, by turning over if it says
// so.
spec fn leads_to(
  sheet: Paper,
  done: [Diagram],
  turns_over: Bool,
  next: Paper,
  stance: Stance,
) -> Bool {
  any in_hand: Paper {
    is_left_by(sheet, done, in_hand, stance) and is_shown_as(in_hand, turns_over, next, stance)
  }
}

spec fn is_left_by(sheet: Paper, done: [Diagram], in_hand: Paper, stance: Stance) -> Bool {
  last = done.last() else return identical(in_hand, sheet)
  Move.fold(last.fold).made_on(last.paper, stance) returns folded and identical(in_hand, folded)
}

spec fn is_shown_as(in_hand: Paper, turns_over: Bool, shown: Paper, stance: Stance) -> Bool {
  if turns_over {
    shown.is_back_of(in_hand, stance.turning_axis())
  } else {
    identical(shown, in_hand)
  }
}

// The moves that someone makes by following the diagrams.
pub fn Instructions.moves(self) -> List<Move> {
  var moves = List<Move>()
  for diagram in @diagrams {
    if diagram.turns_over_first { moves.push(:turn_over) }
    moves.push(:fold(diagram.fold))
  }

  if @turns_over_last { moves.push(:turn_over) }
  moves
}
