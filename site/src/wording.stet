// Puts folds into words, for the diagrams' captions and for hints.
import math { pi }
import ./diagrams { Diagram }
import ./fold { Fold }
import ./folding { Stance }
import ./measures { PaperSize }
import ./paper { Paper }
import ./screen

pub fn caption(diagram: Diagram, stance: Stance, size: PaperSize) -> Text {
  depth = measures.depth(diagram.fold, diagram.paper).millimeters(size)
  words = describe(diagram.fold, diagram.paper, stance)
  "{turning(diagram.turns_over_first)}{words} The flap is {depth} mm deep."
}

pub fn last_caption(paper: Paper, turns_over: Bool, stance: Stance, size: PaperSize) -> Text {
  (width, height) = measures.extent(paper, stance)
  measure = "{width.millimeters(size)} by {height.millimeters(size)} mm"
  "{turning(turns_over)}It’s done, and measures {measure}."
}

// Turning from top to bottom would leave the paper upside down.
fn turning(turns_over: Bool) -> Str {
  if turns_over { "Turn over from side to side. " } else { "" }
}

// What to do, for a caption or a hint.
pub fn describe(fold: Fold, paper: Paper, stance: Stance) -> Text {
  // The number of layers is the one that was chosen, or all that are at the pinch if that's fewer.
  claim if fold.grip is :top(chosen, spot) {
    layers = min(chosen, paper.scraps.count(scrap => scrap.tile.spot() == spot))
    result.starts_with(
      if layers == 1 { "Lift the top layer " } else { "Lift the top {layers} layers " }
    )
  }

  way = heading(fold, stance)
  match fold.pinched(paper)?.layers {
    some(1) => "Lift the top layer at the dot, and fold it {way}."
    some(layers) => "Lift the top {layers} layers at the dot, and fold them {way}."
    none => {
      spots = paper.scraps.filter(it => it.tile.is_behind(fold.crease)).map(it => it.tile.spot())
      if Set.of(spots).size < spots.size { "Fold all the layers {way}." } else { "Fold {way}." }
    }
  }
}

fn heading(fold: Fold, stance: Stance) -> Text {
  step = screen.step(fold.crease.toward, stance)
  eighths = (step.y.atan2(step.x) * 4.0 / pi).round().to_int_clamped(-4, 4)
  heading_words(eighths.floor_mod(8))
}

table heading_words(eighths_from_right: Int) -> Str {
  0    => "to the right"
  1    => "down and to the right"
  2    => "down"
  3    => "down and to the left"
  4    => "to the left"
  5    => "up and to the left"
  6    => "up"
  else => "up and to the right"
}
