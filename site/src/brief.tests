import test_tabs { BrowserTab, css, open_tab, wait }
import ./cards
import ./folding { Folding }
import ./helpers/player { advice, fold, fold_house, frame_shown, open_draft, runs_in, settle }
import ./helpers/reader { expect_drawn }
import ./helpers/samples { Opening, Try }
import ./notation
import ./screen { Vector }

with test_tabs

fn figures(tab: BrowserTab) -> List<Text> { tab.texts(css(".figures dd")) }

test "the likeness climbs as the house is folded" {
  tab = open_tab("/")

  // The walls are 32 of the sheet's 64 squares. One fold takes away 8, and reddens 8.
  expect figures(tab) == ["0", "50%"]
  fold(tab, (-7.8, -7.8), (0.0, 0.0))
  expect figures(tab) == ["1", "71%"] and not tab.is_visible("Folded")
  fold(tab, (7.8, -7.8), (0.0, 0.0))
  expect figures(tab) == ["2", "100%"] and tab.is_visible("Folded")
  expect advice(tab) == "That’s the picture, in 2 folds."
}

test "the house's outline in the wrong colors isn't the house, and turning over isn't a fold" {
  tab = open_tab("/")
  tab.click("Turn over")
  fold_house(tab)
  expect figures(tab)[0] == "2" and not tab.is_visible("Folded")
}

test "each card is drawn just as its solution comes out" {
  card = cards.deck[each(0..cards.deck.size)]
  solved = Folding.of(card.stance, card.goal?.solution else [])
  expect_drawn(open_tab("/?card={card.id}"), ".goal-card svg > g", solved.paper, card.stance)
}

test "a picture that's off by the smallest fold isn't solved" {
  // The card has one corner turned in, which takes away 2 of the 256 tiles and reddens 2.
  tab = open_tab("/?card=square_se.-7")
  expect figures(tab) == ["0", "98%"] and not tab.is_visible("Folded")
  fold(tab, (-7.9, -7.9), (-6.0, -6.0))
  expect figures(tab) == ["1", "100%"] and tab.is_visible("Folded")
}

test "a house on its side counts" {
  tab = open_tab("/")
  fold(tab, (7.8, 7.8), (0.0, 0.0))
  fold(tab, (7.8, -7.8), (0.0, 0.0))
  expect tab.is_visible("Folded")
}

test "Compare stripes just the corner that's still to be folded, and where it will land" {
  tab = open_tab("/")
  fold(tab, (-7.8, -7.8), (0.0, 0.0))
  tab.click("Compare")
  settle()
  striped = runs_in(tab, ".wrong")
  expect striped.size == 64 and striped.all(tile => tile.all(it => it.x >= 0.0 and it.y <= 0.0))
  tab.click("Compare")
  expect tab.count(css(".wrong")) == 0
}

test "a sailboat that faces the wrong way is called a mirror image" {
  tab = open_draft("sailboat", "turn_s.-1_turn_sw.0_n.-3_w.1_sw.3_nw.-1_turn")
  expect advice(tab) == "So close: that’s the picture’s mirror image."
    and not tab.is_visible("Folded")
}

test "a newcomer is shown the first fold, and after that has to ask" {
  tab = open_tab("/")
  expect advice(tab) == "Drag the corner along the arrow to fold it."
  fold(tab, (-7.8, -7.8), (0.0, 0.0))
  settle()
  expect tab.count(css(".guide")) == 0
  tab.click("Hint")
  expect advice(tab) == "Fold down and to the left."
  expect runs_in(tab, ".guide .dashes")[0].all(end => (end.x - end.y - 8.0).abs() < 0.01)
}

test "a hint chooses the layers that it needs" {
  tab = open_draft("mountain", "nw.0")
  tab.click("Hint")
  expect advice(tab) == "Lift the top layer at the dot, and fold it down."
  expect tab.attribute("Lift 1 layer", "aria-pressed") == "true"
}

test "a hint never asks for more layers than are there, even if a friend's link does" {
  tab = open_draft("square_e.0_w.-3.5.3.0.top", "e.0")
  tab.click("Hint")
  expect advice(tab) == "Lift the top 2 layers at the dot, and fold them to the left."
  expect tab.attribute("Lift 2 layers", "aria-pressed") == "true"
  (from, to) = arrow_ends(tab)
  expect from.0 > 7.0 and (from.0 + to.0 - 12.0).abs() < 0.01
  fold(tab, from, to)
  expect tab.is_visible("Folded")
}

test "a hint that's asked for off the path appears after undoing" {
  tab = open_draft("house", "se.-4_turn_s.0")
  tab.click("Hint")
  expect advice(tab) == "There’s no hint from here. Undo 1 move to get one."
  tab.click("Undo")
  expect advice(tab) == "Turn the paper over."
}

test "Hint says how many presses of Undo lead back to one" {
  tab = open_tab("/")
  fold(tab, (-7.8, -7.8), (0.0, 0.0))
  fold(tab, (7.8, 1.0), (-7.8, 1.0))
  fold(tab, (-1.0, 7.8), (-1.0, -7.8))
  tab.click("Hint")
  expect advice(tab) == "There’s no hint from here. Undo 2 moves to get one."
  tab.click("Undo")
  expect advice(tab) == "There’s no hint from here. Undo 1 move to get one."
  tab.click("Undo")
  expect advice(tab) == "Fold down and to the left."
}

test "a hint comes on the very press of Undo that was promised, counting turns too" {
  set_time_limit(60s)

  // The house is solved after the first of these, and a solved paper has no hint.
  start = each("se.-4_sw.-4_", "ne.-4_turn_", "")
  tab = open_draft("house", start + each("e.1", "e.1_turn", "e.1_turn_turn_s.1"))
  tab.click("Hint")
  promised = advice(tab)
  var presses = 0
  while advice(tab).starts_with("There’s no hint") or tab.is_visible("Folded") {
    tab.click("Undo")
    presses += 1
  }

  expect promised
    == "There’s no hint from here. Undo {presses.with_noun("move", "moves")} to get one."
  settle()
  expect tab.count(css(".hint")) + tab.count(css(".hinted")) == 1
}

// The two ends of the hint's arrow, whose path is "Mx,y Qx,y x,y".
fn arrow_ends(tab: BrowserTab) -> ((F64, F64), (F64, F64)) {
  points = runs_in(tab, ".hint .arrow")[0]
  ((points[0].x, points[0].y), (points[2].x, points[2].y))
}

fn follow_hints(tab: BrowserTab) {
  tab.set_frame_rate(10)
  wait(1s)
  while not tab.is_visible("Folded") {
    tab.click("Hint")
    if advice(tab) == "Turn the paper over." {
      tab.click("Turn over")
    } else {
      (from, to) = arrow_ends(tab)
      fold(tab, from, to)
    }

    wait(1s)
  }
}

test "someone who drags along each hint's arrow folds the card at par" {
  set_time_limit(120s)
  (card, par) = each(("fox", "6"), ("sailboat", "6"), ("checkered-flag", "7"))
  tab = open_tab("/?card={card}")
  follow_hints(tab)
  expect figures(tab) == [par, "100%"] and tab.is_visible("1 of 12 folded")
}

test "a house that's begun at the bottom left gets a hint for a neighboring corner" {
  tab = open_tab("/")
  fold(tab, (-7.8, 7.8), (0.0, 0.0))
  settle()
  tab.click("Hint")
  expect tab.count(css(".hint")) == 1
  (from, to) = arrow_ends(tab)
  expect (from == (-8.0, -8.0) or from == (8.0, 8.0)) and to == (0.0, 0.0)
  fold(tab, from, to)
  expect advice(tab) == "That’s the picture, in 2 folds."
}

test "hints finish the mountain at par whichever way it's folded in half, and from either side" {
  set_time_limit(120s)
  (x, y) = each((0.0, 11.0), (0.0, -11.0), (11.0, 0.0), (-11.0, 0.0))
  tab = open_tab("/?card=mountain")
  fold(tab, (x, y), (-x, -y))
  if each(false, true) { tab.click("Turn over") }
  follow_hints(tab)
  expect figures(tab) == ["3", "100%"]
}

test "dragging along the hints finishes a friend's card in par from a start at another turn" {
  set_time_limit(120s)
  (card, from, to) = each(
    (
      "square_se.-2_nw.2.1.1.1.right_s.0_ne.-4_sw.4.2.-3.0.bottom_turn_nw.0",
      (7.8, 7.8),
      (-4.0, -4.0),
    ),
    (
      "square_n.2_se.0.2.0.-4.left_nw.0.1.7.1.bottom_turn_e.3_w.-3.2.3.-3.bottom_s.-5",
      (3.0, 1.0),
      (-11.0, 1.0),
    ),
  )
  tab = open_tab("/?card={card}")
  fold(tab, from, to)
  follow_hints(tab)
  expect tab.is_visible("Par 6") and figures(tab)[0].to_int() is some(folds) and folds <= 6
}

test "on any friend's card, both ends of a hint's arrow are in view" (
  opening: Opening,
  tries: [Try; 2],
  last: Try,
) {
  set_time_limit(60s)
  var folding = opening.made()
  for attempt in tries { attempt.play(edit folding) }
  if last.turns_over { folding.make(:turn_over) }
  draft = notation.write(folding.moves())
  Try { ..last, turns_over: false }.play(edit folding)
  tab = open_draft(cards.id_for(folding), draft)
  tab.press("h")

  // There's no arrow if the last try was refused, or didn't change the picture.
  if tab.count(css(".hint")) == 0 { return }
  points = runs_in(tab, ".hint .arrow")[0]
  frame = frame_shown(tab, "#table")
  expect frame.has(points[0]) and frame.has(points[2])
}

test "the table makes room for a hint that can only be pinched far from its crease" {
  tab = open_draft("square_turn_sw.3_turn_sw.6.2.0.3.top", "turn_sw.3_turn")
  before = frame_shown(tab, "#table")
  tab.click("Hint")
  (from, to) = arrow_ends(tab)
  end = Vector { x: to.0, y: to.1 }
  expect not before.has(end) and frame_shown(tab, "#table").has(end)
  fold(tab, from, to)
  expect tab.is_visible("Folded")
}

test "asking for a hint clears a refusal" {
  tab = open_draft("house", "turn")
  fold(tab, (7.0, 1.0), (10.0, 1.0))
  expect advice(tab) == "That crease misses the paper."
  tab.click("Hint")
  expect advice(tab) == "Turn the paper over."
}

test "a picture that's folded half a square from where the card's was is solved" {
  // Both are the same red diamond. One is trimmed evenly, and the other twice as much on one side.
  corners_in = "se.-4_sw.-4_ne.-4_nw.-4"
  card = "square_{corners_in}_se.-3_sw.-3_nw.-3_ne.-3"
  tab = open_draft(card, "{corners_in}_se.-2_sw.-3_ne.-3")
  expect figures(tab) == ["7", "100%"] and tab.is_visible("Folded")
}

test "a sailboat with two folds to go gets the likeness of its best fit" {
  // That fit has the card sticking out past one edge of the paper, and short of the other.
  expect figures(open_draft("sailboat", "turn_s.-1_turn_se.0_n.-3_e.1")) == ["4", "51%"]
}
