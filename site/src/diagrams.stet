// The numbered diagrams, for folding the same thing by hand.
import math { pi }
import ./fold { Fold }
import ./folding { Folding, Move, Stance, paper_after }
import ./measures { PaperSize }
import ./paper { Paper, turning_twice_changes_nothing }
import ./screen

// `paper` is what's on the table just before the fold, and so after any turning over.
pub data Diagram { key number: Int, turns_over_first: Bool, paper: Paper, fold: Fold }

pub data Instructions { diagrams: List<Diagram>, turns_over_last: Bool }

// Turning over twice is only a look at the back, so it's left out.
pub fn instructions(folding: Folding) -> Instructions {
  // There's one diagram for each fold that hasn't been undone, in order, and numbered from 1.
  claim result.diagrams.map(it => it.fold) == folding.steps.filter_map(it => it.move.fold_made())
  claim result.diagrams.map(it => it.paper)
    == folding.steps.filter(it => it.move != :turn_over).map(it => it.before)
  claim every i, diagram in result.diagrams { diagram.number == i + 1 }

  // Someone who starts with the open sheet, makes each fold, and turns over just where it says to,
  // has the paper that's in each diagram, and ends with what's on the table.
  spec sheet = paper_after(folding.steps, folding.paper, 0)
  claim every i, diagram in result.diagrams {
    leads_to(sheet, result.diagrams[..i], diagram.turns_over_first, diagram.paper, folding.stance)
  }

  claim leads_to(sheet, result.diagrams, result.turns_over_last, folding.paper, folding.stance)

  var diagrams = List<Diagram>(), is_turned = false
  spec var in_hand = sheet
  for at, step in folding.steps {
    invariant diagrams.map(it => it.fold)
      == folding.steps[..at].filter_map(it => it.move.fold_made())

    invariant is_left_by(sheet, diagrams, in_hand, folding.stance)
    invariant is_shown_as(
      in_hand,
      is_turned,
      paper_after(folding.steps, folding.paper, at),
      folding.stance,
    )

    spec after = paper_after(folding.steps, folding.paper, at + 1)
    prove step.move.made_on(step.before, folding.stance) returns made and identical(made, after)
    match step.move {
      :turn_over => {
        proof if is_turned {
          turning_twice_changes_nothing(in_hand, step.before, after, folding.stance.turning_axis())
        }

        is_turned = not is_turned
      }
      :fold(fold) => {
        diagrams.push(Diagram {
          number: diagrams.size + 1,
          turns_over_first: is_turned,
          paper: step.before,
          fold,
        })

        is_turned = false
        spec in_hand = after
      }
    }
  }

  Instructions { diagrams, turns_over_last: is_turned }
}

// What the diagrams that are `done` leave in the hand becomes `next`, by turning over if it says
// so.
spec fn leads_to(
  sheet: Paper,
  done: [Diagram],
  turns_over: Bool,
  next: Paper,
  stance: Stance,
) -> Bool {
  any in_hand: Paper {
    is_left_by(sheet, done, in_hand, stance) and is_shown_as(in_hand, turns_over, next, stance)
  }
}

spec fn is_left_by(sheet: Paper, done: [Diagram], in_hand: Paper, stance: Stance) -> Bool {
  last = done.last() else return identical(in_hand, sheet)
  Move.fold(last.fold).made_on(last.paper, stance) returns folded and identical(in_hand, folded)
}

spec fn is_shown_as(in_hand: Paper, turns_over: Bool, shown: Paper, stance: Stance) -> Bool {
  if turns_over {
    shown.is_back_of(in_hand, stance.turning_axis())
  } else {
    identical(shown, in_hand)
  }
}

// The moves that someone makes by following the diagrams.
pub fn Instructions.moves(self) -> List<Move> {
  var moves = List<Move>()
  for diagram in @diagrams {
    if diagram.turns_over_first { moves.push(:turn_over) }
    moves.push(:fold(diagram.fold))
  }

  if @turns_over_last { moves.push(:turn_over) }
  moves
}

pub fn Diagram.caption(self, stance: Stance, size: PaperSize) -> Text {
  depth = measures.depth(@fold, @paper).millimeters(size)
  words = describe(@fold, @paper, stance)
  "{turning(@turns_over_first)}{words} The flap is {depth} mm deep."
}

pub fn last_caption(paper: Paper, turns_over: Bool, stance: Stance, size: PaperSize) -> Text {
  (width, height) = measures.extent(paper, stance)
  measure = "{width.millimeters(size)} by {height.millimeters(size)} mm"
  "{turning(turns_over)}It’s done, and measures {measure}."
}

// Turning from top to bottom would leave the paper upside down.
fn turning(turns_over: Bool) -> Str {
  if turns_over { "Turn over from side to side. " } else { "" }
}

pub fn describe(fold: Fold, paper: Paper, stance: Stance) -> Text {
  // The number of layers is the one that was chosen, or all that are at the pinch if that's fewer.
  claim if fold.grip is :top(chosen, spot) {
    layers = min(chosen, paper.scraps.count(scrap => scrap.tile.spot() == spot))
    result.starts_with(
      if layers == 1 { "Lift the top layer " } else { "Lift the top {layers} layers " }
    )
  }

  way = heading(fold, stance)
  match fold.pinched(paper)?.layers {
    some(1) => "Lift the top layer at the dot, and fold it {way}."
    some(layers) => "Lift the top {layers} layers at the dot, and fold them {way}."
    none => {
      spots = paper.scraps.filter(it => it.tile.is_behind(fold.crease)).map(it => it.tile.spot())
      if Set.of(spots).size < spots.size { "Fold all the layers {way}." } else { "Fold {way}." }
    }
  }
}

fn heading(fold: Fold, stance: Stance) -> Text {
  step = screen.step(fold.crease.toward, stance)
  eighths = (step.y.atan2(step.x) * 4.0 / pi).round().to_int_clamped(-4, 4)
  heading_words(eighths.floor_mod(8))
}

table heading_words(eighths_from_right: Int) -> Str {
  0    => "to the right"
  1    => "down and to the right"
  2    => "down"
  3    => "down and to the left"
  4    => "to the left"
  5    => "up and to the left"
  6    => "up"
  else => "up and to the right"
}
