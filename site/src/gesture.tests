import ./cards
import ./folding { Folding, Move }
import ./grid { Direction }
import ./helpers/samples { Try, even_tries }
import ./progress { Draft, Progress }

fn dragged(stance: Stance, from: (F64, F64), to: (F64, F64), lift: Lift = :all) -> Fold? {
  start = Vector { x: from.0, y: from.1 }
  pinch = try spot_near(start, Paper(), stance)
  Drag { pinch, from: start, to: Vector { x: to.0, y: to.1 } }.fold(stance, lift)
}

test "a corner that's dragged roughly to the center is folded exactly there" {
  fold =
    dragged(:square, each((-8.0, -8.0), (-7.2, -7.6), (-8.6, -8.4)), each((0.0, 0.0), (-0.7, 0.4)))
  expect fold?.crease == Crease { toward: :se, offset: -4 }
}

test "on a diamond, straight down is along the sheet's diagonal" {
  expect dragged(:diamond, (0.0, -11.0), (0.3, 11.0))?.crease == Crease { toward: :se, offset: 0 }
}

test "a click, or a drag from the bare table, is no fold" {
  expect dragged(:square, (1.0, 1.0), (1.3, 1.2)) is none
  expect dragged(:square, (-11.0, 0.0), (0.0, 0.0)) is none
}

test "a short drag from an edge folds the first row of squares" {
  expect dragged(:square, (-8.0, 1.0), (-7.0, 1.0))?.crease == Crease { toward: :e, offset: -3 }
}

test "a fold records the Lift that was chosen, even where there are fewer layers" {
  fold = dragged(:square, (-7.8, 1.0), (0.0, 1.0), lift: :top(3))
  expect fold?.grip == :top(3, Spot { column: -4, row: 0, quarter: :left })
}

// What the player's hand does, whatever paper is under it.
type Deed = turn_over | drag(Drag, Lift)

// A drag across the try's crease. Its Lift is All, or from 1 to 3 however thin the paper is.
fn Deed.of(attempt: Try, folding: Folding) -> Deed {
  (paper, stance) = (folding.paper, folding.stance)
  tile = paper.scraps[attempt.scrap].tile
  from = screen.middle_of(tile, stance)
  to = screen.middle_of(tile.mirrored(attempt.folds(paper)[0].crease), stance)
  lift: Lift = if attempt.layers % 4 == 0 { :all } else { :top(Int(attempt.layers % 4)) }
  :drag(Drag { pinch: tile.spot(), from, to }, lift)
}

// It's false if no move comes of it.
fn Deed.play(self, edit folding: Folding) -> Bool {
  move: Move = match self {
    :turn_over => :turn_over
    :drag(drag, lift) => :fold(drag.fold(folding.stance, lift) else return false)
  }

  folding.make(move) catch _ { return false }
  true
}

// The folding that's left by undoing so many moves, reloading the page and redoing them.
fn reloaded(take folding: Folding, undos: Int) -> Folding {
  for _ in 0..undos { folding.undo() }
  card = cards.blank(folding.stance)
  var progress = Progress {}
  progress.keep_draft(card.id, Draft.of(folding))
  var loaded = progress.folding_of(card)
  for _ in 0..undos { loaded.redo() }
  loaded
}

// Removes each fold in turn, and then each of the rest, to a depth of `removals`.
fn expect_like_skipping(folding: Folding, deeds: [Deed], removals: Int) {
  places = List.filled_by(deeds.size, at => at).filter(at => deeds[at] != :turn_over)
  for i, at in places {
    others: List<Deed> = deeds[..at] + deeds[at + 1..]
    var fresh = Folding(folding.stance)
    var can_skip = true
    for deed in others { can_skip = can_skip and deed.play(edit fresh) }
    shorter = folding.without_fold(i + 1) catch _ {
      expect not can_skip
      continue
    }

    expect can_skip and shorter.paper == fresh.paper
    if removals > 1 {
      expect_like_skipping(reloaded(shorter, 0), others, removals - 1)
    }
  }
}

test "any removals leave the paper that the other drags and turns make on a fresh sheet" (
  stance: Stance,
  seed: u32,
  are_parallel: Bool,
  undos: u8,
) {
  set_time_limit(120s)
  var folding = Folding(stance), deeds = List<Deed>()
  for attempt in even_tries(seed, 8) {
    if attempt.turns_over and Deed.turn_over.play(edit folding) { deeds.push(:turn_over) }

    // Parallel folds are the likeliest to leave more layers at a later pinch when one is removed.
    toward = if are_parallel { Direction.all[Int(attempt.toward) / 4 * 4] } else { attempt.toward }
    deed = Deed.of(Try { ..attempt, toward }, folding)
    if deed.play(edit folding) { deeds.push(deed) }
  }

  expect_like_skipping(reloaded(folding, undos % 4), deeds, 2)
}
