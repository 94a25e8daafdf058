// The numbered diagrams, for folding the same thing by hand.
import math { pi }
import ./fold { Fold }
import ./folding { Folding, Move, Stance }
import ./paper { Paper }
import ./screen

// `paper` is what's on the table just before the fold, and so after any turning over.
pub data Diagram { key number: Int, turns_over_first: Bool, paper: Paper, fold: Fold }

pub data Instructions { diagrams: List<Diagram>, turns_over_last: Bool }

// Turning over twice is only a look at the back, so it's left out.
pub fn instructions(folding: Folding) -> Instructions {
  // There's one diagram for each fold that hasn't been undone, in order, and numbered from 1.
  claim result.diagrams.map(it => it.fold) == folding.steps.filter_map(it => it.move.fold_made())
  claim result.diagrams.map(it => it.paper)
    == folding.steps.filter(it => it.move != :turn_over).map(it => it.before)
  claim every i, diagram in result.diagrams { diagram.number == i + 1 }

  var diagrams = List<Diagram>(), is_turned = false
  for step in folding.steps {
    match step.move {
      :turn_over => is_turned = not is_turned
      :fold(fold) => {
        diagrams.push(Diagram {
          number: diagrams.size + 1,
          turns_over_first: is_turned,
          paper: step.before,
          fold,
        })

        is_turned = false
      }
    }
  }

  Instructions { diagrams, turns_over_last: is_turned }
}

// The moves that someone makes by following the diagrams.
pub fn Instructions.moves(self) -> List<Move> {
  var moves = List<Move>()
  for diagram in @diagrams {
    if diagram.turns_over_first { moves.push(:turn_over) }
    moves.push(:fold(diagram.fold))
  }

  if @turns_over_last { moves.push(:turn_over) }
  moves
}

pub fn Diagram.caption(self, stance: Stance) -> Text {
  "{if @turns_over_first { "Turn over. " } else { "" }}{describe(@fold, @paper, stance)}"
}

pub fn describe(fold: Fold, paper: Paper, stance: Stance) -> Text {
  way = heading(fold, stance)
  match fold.grip {
    :top(1, _) => "Lift the top layer at the dot, and fold it {way}."
    :top(layers, _) => "Lift the top {layers} layers at the dot, and fold them {way}."
    :all => {
      spots = paper.scraps.filter(it => it.tile.is_behind(fold.crease)).map(it => it.tile.spot())
      if Set.of(spots).size < spots.size { "Fold all the layers {way}." } else { "Fold {way}." }
    }
  }
}

fn heading(fold: Fold, stance: Stance) -> Text {
  step = screen.step(fold.crease.toward, stance)
  eighths = (step.y.atan2(step.x) * 4.0 / pi).round().to_int_clamped(-4, 4)
  heading_words(eighths.floor_mod(8))
}

table heading_words(eighths_from_right: Int) -> Str {
  0    => "to the right"
  1    => "down and to the right"
  2    => "down"
  3    => "down and to the left"
  4    => "to the left"
  5    => "up and to the left"
  6    => "up"
  else => "up and to the right"
}
