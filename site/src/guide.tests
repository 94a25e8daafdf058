import ./cards
import ./folding { Folding }
import ./gesture { Drag, Lift }
import ./grid { Crease }
import ./notation

test "dragging along the arrow makes the fold, for every fold of every card" {
  for card in cards.deck {
    for step in Folding.of(card.stance, card.goal?.solution else []).steps {
      :fold(fold) = step.move else continue
      arrow = Guide.of(fold, step.before, card.stance)
      pinch =
        gesture.spot_near(arrow.start, step.before, card.stance) else panic("it's off the paper")
      lift: Lift = if fold.grip is :top(layers, _) { :top(layers) } else { :all }
      made = Drag { pinch, from: arrow.start, to: arrow.end }.fold(step.before, card.stance, lift)
      expect made?.crease == fold.crease and made?.flap(step.before) == fold.flap(step.before)
    }
  }
}

test "the arrow starts at the flap's edge, even if it was pinched beside the crease" {
  paper = notation.replay(:square, "e.0")?.paper else panic("it was refused")
  pinch = Spot { column: 2, row: 0, quarter: :left }
  arrow = Guide.of(
    Fold { crease: Crease { toward: :w, offset: -2 }, grip: :top(1, pinch) },
    paper,
    :square,
  )
  expect arrow.start.x > 7.0 and arrow.end.x < 1.0
}
