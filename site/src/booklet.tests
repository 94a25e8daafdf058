import test_tabs { css, open_tab }
import ./cards
import ./folding { Folding, Stance }
import ./grid { Direction }
import ./helpers/player {
  booklet_heading, captions, colors_at, fold, frame_shown, open_sheet, runs_in,
}
import ./helpers/reader { follow_booklet }
import ./helpers/samples { Opening, Try, by_hints, replayed, solved, written }
import ./notation

with test_tabs

test "the diagrams have the folds that are left after undoing, in order" {
  tab = open_tab("/")
  fold(tab, (-7.8, 1.0), (7.8, 1.0))
  fold(tab, (1.0, -7.8), (1.0, 7.8))
  tab.click("Undo")
  tab.click("Turn over")
  tab.click("Turn over")
  tab.click("Lift 1 layer")
  fold(tab, (7.8, 1.0), (4.2, 1.0))
  tab.click("Turn over")
  tab.click("Lift all layers")
  fold(tab, (-1.0, 7.8), (-1.0, 0.2))
  fold(tab, (-1.0, -7.8), (-1.0, 0.2))
  tab.click("Undo")
  tab.click("Open the sheet")

  expect booklet_heading(tab) == "Your own design, in 3 folds"
  expect tab.texts(css(".step-number")) == ["1", "2", "3"]
  expect captions(tab) == [
    "Fold to the right. The flap is 75 mm deep.",
    "Lift the top layer at the dot, and fold it to the left. The flap is 19 mm deep.",
    "Turn over from side to side. Fold all the layers up. The flap is 38 mm deep.",
    "It’s done, and measures 75 by 113 mm.",
  ]

  // Each diagram has the paper as it was before its fold, and the crease where it was made.
  probes = [(-5.0, 0.5), (3.0, 0.5), (5.0, 0.5)]
  expect [1, 2, 3].map(n => colors_at(tab, "figure:nth-child({n}) .paper", probes))
    == ["www", ".rr", "r.."]
  expect runs_in(tab, "figure:nth-child(2) .dashes")[0].map(end => (end.x, end.y))
    == [(6.0, 8.9), (6.0, -8.9)]
  expect runs_in(tab, "figure:nth-child(3) .dashes")[0].all(end => end.y == 4.0)
  expect tab.count(css(".dot")) == 1 and tab.count(css(".turn-sign")) == 1
}

test "a folding that ends by turning over says so" {
  tab = open_sheet("gem", "se.-4_se.0_turn_e.-1_s.-1_turn")
  expect booklet_heading(tab) == "Gem, in 4 folds"
  expect captions(tab)[..2]
    == ["Fold down. The flap is 53 mm deep.", "Fold all the layers down. The flap is 53 mm deep."]
  expect captions(tab)[4] == "Turn over from side to side. It’s done, and measures 133 by 106 mm."
  expect tab.is_visible(css(".finished .turn-sign"))
}

fn expect_booklet_makes(card: Str, folding: Folding) {
  tab = open_sheet(card, written(folding))
  by_hand = follow_booklet(tab, folding.stance)
  expect by_hand.paper == folding.paper and by_hand.fold_count() == folding.fold_count()
}

test "following what's printed for a card makes that card" {
  set_time_limit(120s)
  card = cards.deck[each(0..cards.deck.size)]
  expect_booklet_makes(card.id, solved(card))
}

test "following what's printed for any game makes the same paper, layer for layer" (
  opening: Opening,
  tries: [Try; 5],
  turns_over_last: Bool,
) {
  set_time_limit(120s)
  var folding = opening.played(tries)
  if turns_over_last { folding.make(:turn_over) }
  if folding.fold_count() > 0 { expect_booklet_makes(folding.stance.name, folding) }
}

// There's one layer at the pinch. In the first game, the flap has two elsewhere.
test "a fold whose Lift is more than is left at its pinch is drawn with the layers that it takes" {
  moves = each("e.-3_s.-2.2.1.-4.top", "s.-2.2.1.-4.top")
  expect_booklet_makes("square", replayed(:square, moves))
  tab = open_sheet("square", moves)
  expect captions(tab)
    .has("Lift the top layer at the dot, and fold it down. The flap is 38 mm deep.")
}

// These have the longest arrows, and generated games seldom make them.
test "following what's printed for any two folds through the center makes the same paper" {
  set_time_limit(60s)
  stance = each(Stance.square, Stance.diamond)
  moves = "{each("e", "se")}.0_{Direction.all[each(0..8)].name}.0"

  // The second crease may run along the first, and miss the paper.
  if notation.replay(stance, moves) is some(folding) { expect_booklet_makes(stance.name, folding) }
}

test "a sheet with no folds has no numbered diagrams" {
  tab = open_tab("/?card=fox&view=opened")
  expect tab.count(css(".step-number")) == 0 and captions(tab).is_empty()
  expect tab.is_visible("There’s nothing to draw yet. Go back to the table, and make a fold.")
}

test "a printout has the diagrams and the creases, but no buttons" {
  tab = open_sheet("house", "se.-4_sw.-4")
  expect tab.is_visible("Print") and tab.is_visible("Back to the table")
  tab.set_printing(true)
  expect not tab.is_visible("Print") and not tab.is_visible("Back to the table")
  expect captions(tab).size == 3 and tab.is_visible(css(".pattern"))
}

test "the last panel has the finished picture" {
  tab = open_sheet("house", "se.-4_sw.-4")
  expect colors_at(tab, ".finished .paper", [(-7.0, -7.5), (1.0, -3.0), (1.0, 3.0)]) == ".rw"
}

test "a long arrow that runs down the paper's edge stays in its diagram" {
  tab = open_sheet("square", "se.0_s.0")
  arrow = runs_in(tab, "figure:nth-child(2) .arrow")[0]
  crest = (arrow[0] + arrow[1] * 2.0 + arrow[2]) / 4.0
  expect frame_shown(tab, "figure:nth-child(2) > svg[role='img']").has(crest)
}

test "a measuring line whose foot is past the end of the dashes is joined to them" {
  tab = open_sheet("swan", "se.-4_turn_ne.0_sw.-4_ne.2_e.1_turn_n.-3")
  [from, to] = runs_in(tab, "figure:nth-child(6) .extension")[0] else panic("it isn't a line")
  expect from == runs_in(tab, "figure:nth-child(6) .depth")[0][1] and from != to
  expect runs_in(tab, "figure:nth-child(6) .dashes")[0].has(to)
}

test "no drawing reaches up to its step's number, even on a small phone" {
  tab = open_sheet("checkered-flag", written(by_hints("checkered-flag")))
  tab.resize(320, 600)
  numbers = tab.bounding_boxes(css(".step-number"))
  expect numbers.size == 7
  for part in [".ruler", ".lands"] {
    for i, box in tab.bounding_boxes(css(part)) { expect box.y > numbers[i].y + numbers[i].height }
  }
}
