import ./cards
import ./folding
import ./gesture { Drag }
import ./helpers/samples { Opening, Try, replayed, solved }
import ./layers
import ./lift { Lift }

// The pinch may be moved, but dragging along the arrow has to lift the same flap over the same
// line.
fn expect_arrow_folds(fold: Fold, paper: Paper, stance: Stance) {
  frame = layers.table_frame(paper, stance)
  arrow = Guide.of(fold, paper, stance, frame: frame)
  pinch = gesture.spot_near(arrow.start, paper, stance) else panic("it's off the paper")
  lift: Lift = if fold.grip is :top(layers, _) { :top(layers) } else { :all }
  made = Drag { pinch, from: arrow.start, to: arrow.end }.fold(stance, lift)
  expect made?.crease == fold.crease and made?.flap(paper) == fold.flap(paper)
}

test "for every fold of every card, the arrow stays on the table, and dragging along it folds" {
  for card in cards.deck {
    for step in solved(card).steps {
      :fold(fold) = step.move else continue
      frame = layers.table_frame(step.before, card.stance)
      expect frame.has(Guide.of(fold, step.before, card.stance, frame: frame).end)
      expect_arrow_folds(fold, step.before, card.stance)
    }
  }
}

test "for every fold that a game allows, dragging along the arrow makes it" (
  opening: Opening,
  tries: [Try; 6],
) {
  set_time_limit(60s)
  var folding = opening.played()
  for attempt in tries {
    for fold in attempt.folds(folding.paper) {
      _ = fold.made_on(folding.paper) catch _ { continue }
      expect_arrow_folds(fold, folding.paper, folding.stance)
    }

    attempt.play(edit folding)
  }
}

test "a Lift of more layers than are there gets the arrow of those that are" {
  paper = replayed(:square, "e.0").paper
  (crease, pinch) = (Crease { toward: :w, offset: -2 }, Spot { column: 2, row: 0, quarter: :left })
  arrows =
    [2, 5].map(chosen => Guide.of(Fold { crease, grip: :top(chosen, pinch) }, paper, :square))
  expect arrows[0] == arrows[1] and arrows[1].start.x > 7.0
}

test "the arrow starts at the flap's edge, even if it was pinched beside the crease" {
  paper = replayed(:square, "e.0").paper
  pinch = Spot { column: 2, row: 0, quarter: :left }
  arrow = Guide.of(
    Fold { crease: Crease { toward: :w, offset: -2 }, grip: :top(1, pinch) },
    paper,
    :square,
  )
  expect arrow.start.x > 7.0 and arrow.end.x < 1.0
}

test "a hint to lift one layer past the middle of the sheet ends on the table" {
  pinch = Spot { column: -2, row: 3, quarter: :bottom }
  fold = Fold { crease: Crease { toward: :e, offset: 1 }, grip: :top(1, pinch) }
  frame = layers.table_frame(Paper(), :square)
  expect frame.has(Guide.of(fold, Paper(), :square, frame: frame).end)
}

test "the arrow for a tip that's one tile wide is long enough to drag along" {
  moves = "se.-2.1.0.-4.top_sw.1.2.0.-2.right_turn_s.2.4.1.1.bottom"
  paper = replayed(:square, moves).paper
  pinch = Spot { column: 1, row: 4, quarter: :top }
  fold = Fold { crease: Crease { toward: :n, offset: -4 }, grip: :top(4, pinch) }
  arrow = Guide.of(fold, paper, :square)
  expect Drag { pinch, from: arrow.start, to: arrow.end }.fold(:square, :top(4)) == fold
}
