import test_tabs { BrowserTab, css, open_tab, role, wait }
import ./helpers/player { advice, colors_at, fold, hold, on_table, open_draft, runs_in }
import ./helpers/reader { expect_drawn }
import ./helpers/samples { Opening, Try, written }
import ./helpers/saves { plant, save_of }

with test_tabs

// The sheet folded in half like a book, with its spine at x = 0 and its loose edges at x = 8.
fn open_book() -> BrowserTab {
  tab = open_tab("/")
  fold(tab, (-7.8, 1.0), (7.8, 1.0))
  tab
}

test "a dragged corner is folded, and shows the red side" {
  tab = open_tab("/")
  hold(tab, (-7.6, -7.9), (-0.3, 0.2))
  expect tab.count(css(".flap .layer.red")) == 1 and tab.is_disabled("Undo")
  tab.pointer_up()
  expect on_table(tab, [(-6.0, -6.5), (-2.0, -2.5), (2.0, -2.5), (-2.0, 2.5)]) == ".rww"
}

test "after any game, the table shows the top layer's color at each spot" (
  opening: Opening,
  tries: [Try; 3],
) {
  set_time_limit(60s)
  folding = opening.played(tries)
  tab = open_draft(folding.stance.name, written(folding))
  expect_drawn(tab, "#table .resting", folding.paper, folding.stance)
}

test "the chosen number of layers is lifted" {
  tab = open_book()
  tab.click("Lift 1 layer")
  fold(tab, (7.8, 1.0), (4.0, 1.0))
  expect on_table(tab, [(3.0, 0.5), (5.0, 0.5), (7.0, 0.5)]) == "rww"
  tab.click("Undo")
  tab.click("Lift 2 layers")
  fold(tab, (7.8, 1.0), (4.0, 1.0))
  expect on_table(tab, [(3.0, 0.5), (5.0, 0.5), (7.0, 0.5)]) == "rr."
}

test "a thick packet offers more layers" {
  tab = open_book()
  expect tab.is_disabled("Lift more layers")
  fold(tab, (7.8, 1.0), (0.2, 1.0))
  fold(tab, (3.8, 1.0), (0.2, 1.0))
  expect tab.texts(css("option")) == ["More", "4", "5", "6", "7", "8"]
  tab.type("Lift more layers", "4")
  fold(tab, (1.0, 1.0), (3.0, 1.0))
  expect on_table(tab, [(1.0, 0.5), (3.0, 0.5), (5.0, 0.5)]) == "rr."
}

test "every layer of a very thick packet is on offer, and the number that's chosen is lifted" {
  // This strip is 32 layers thick, and 2 units wide by 4 tall.
  tab = open_draft("square", "e.0_e.2_e.3_s.0_s.2")
  expect tab.texts(css("option")).last() == "32"
  tab.type("Lift more layers", "24")
  fold(tab, (7.0, 7.8), (7.0, 4.2))
  tab.point_at(css("#table"), 7.0, 7.5)
  expect tab.texts(css(".gauge p")) == ["8 layers here"]
  tab.point_at(css("#table"), 7.0, 4.5)
  expect tab.texts(css(".gauge p")) == ["56 layers here"]
}

test "a fold that would tear is refused, and marked along the spine" {
  tab = open_book()
  tab.click("Lift 1 layer")
  fold(tab, (0.2, 1.0), (3.8, 1.0))
  expect advice(tab).starts_with("That would tear the paper")
  expect tab.count(css(".tear")) == 9 and tab.count(css(".tear[transform^='translate(0']")) == 9
  expect on_table(tab, [(1.0, 0.5), (3.0, 0.5)]) == "rr"
  tab.click("Undo")
  expect tab.is_disabled("Undo") and tab.count(css(".tear")) == 0
}

test "a tear through many layers is marked at each point of it, and nowhere else" {
  // Of this strip's 8 layers, the top 3 are joined to the rest along both of its long edges.
  tab = open_draft("square", "e.0_e.2_e.3")
  tab.click("Lift 3 layers")
  fold(tab, (7.0, 7.8), (7.0, -7.8))
  expect advice(tab).starts_with("That would tear the paper")
  expect tab.count(css(".tear")) == 8
  for x in [6, 8] {
    for y in [2, 4, 6, 8] {
      expect tab.count(css(".tear[transform='translate({x} {y})']")) == 1
    }
  }
}

test "a fold that would pass through a layer is refused" {
  tab = open_tab("/")
  fold(tab, (-7.8, 1.0), (3.8, 1.0))
  tab.click("Lift 1 layer")
  fold(tab, (7.8, 1.0), (-3.8, 1.0))
  expect advice(tab).starts_with("That would pass through")
  marked = runs_in(tab, ".blocked")
  expect marked.size == 32 and marked.all(corners => corners.all(corner => 2.0 <= corner.x <= 4.0))
  expect on_table(tab, [(3.0, 0.5), (7.0, 0.5)]) == "rw"
}

test "a click, a drag that comes back, and a crease off the paper all fold nothing" {
  tab = open_tab("/")
  fold(tab, (1.0, 1.0), (1.1, 1.0))
  hold(tab, (-7.8, 1.0), (0.0, 1.0))
  tab.point_at(css("#table"), -7.7, 1.1)
  tab.pointer_up()
  fold(tab, (7.0, 1.0), (10.0, 1.0))
  expect advice(tab) == "That crease misses the paper." and tab.is_disabled("Undo")
}

test "an interrupted touch folds nothing, and a second finger is ignored" {
  tab = open_tab("/")
  tab.finger_down(css("#table"), -7.8, 1.0)
  tab.finger_move(css("#table"), 0.0, 1.0)
  tab.cancel_touch()
  expect tab.is_disabled("Undo") and tab.count(css(".flap")) == 0

  tab.finger_down(css("#table"), -7.8, 1.0)
  tab.finger_down(css("#table"), 7.0, 7.0, finger: 2)
  tab.finger_move(css("#table"), 0.0, 1.0)
  tab.finger_move(css("#table"), 7.0, 0.0, finger: 2)
  tab.finger_up(finger: 2)
  expect tab.is_disabled("Undo")
  tab.finger_up()
  expect on_table(tab, [(-5.0, 0.5), (-1.0, 0.5), (7.0, 6.5)]) == ".rw"
}

test "a move plays out, and pinching the paper cuts that short" {
  tab = open_tab("/")
  tab.click("Turn over")
  wait(100ms)
  expect tab.count(css(".flap .layer.white")) == 1
  wait(300ms)
  expect tab.count(css(".flap .layer.red")) == 1
  tab.point_at(css("#table"), 0.5, 1.0)
  tab.pointer_down()
  expect tab.count(css(".flap")) == 0 and on_table(tab, [(1.0, 0.5)]) == "r"
}

test "starting over unfolds everything, and Redo brings the folds back" {
  tab = open_book()
  tab.click("Turn over")
  tab.click("Start over")
  wait(1s)
  expect on_table(tab, [(-5.0, 0.5), (5.0, 0.5)]) == "ww"
  tab.click("Redo")
  expect on_table(tab, [(-5.0, 0.5), (5.0, 0.5)]) == ".r"
}

test "nothing is animated for someone who has asked for less motion" {
  tab = open_tab("/")
  tab.set_reduced_motion(true)
  tab.click("Turn over")
  expect tab.count(css(".flap")) == 0 and tab.count(css("#table .layer.red")) == 1
}

test "a flap of two layers is held with its lower one on top, over an outline of where it will land" {
  tab = open_draft("house", "e.-2")
  hold(tab, (1.0, -7.8), (1.0, -0.2))

  // The hem was on top at the left, so now it's hidden under the back of the sheet.
  expect colors_at(tab, "#table .flap", [(-2.0, -2.5), (4.0, -2.5)]) == "rr"
  expect runs_in(tab, ".landing").all(ends => ends.all(it => -4.0 <= it.y <= 0.0))
}

test "each card starts with all the layers chosen" {
  tab = open_tab("/?card=fox")
  tab.click("Lift 2 layers")
  tab.click(role(:link, "Swan"))
  expect tab.attribute("Lift all layers", "aria-pressed") == "true"
}

// Another tab's save, as it's heard by one that has been asleep through several of them.
fn save_elsewhere(tab: BrowserTab, moves: Str) { plant(tab, save_of([("house", moves)])) }

test "a refusal goes when another tab has made a different fold in place of this one's" {
  tab = open_draft("house", "e.0")
  tab.click("Lift 1 layer")
  fold(tab, (0.2, 1.0), (3.8, 1.0))
  expect tab.count(css(".tear")) == 9
  save_elsewhere(tab, "s.0")
  expect tab.count(css(".tear")) == 0
}

test "however the paper changes, a flap that was held or refused is forgotten" {
  tab = open_draft("house", "e.0_turn_turn")
  tab.click("Undo")
  tab.click("Undo")
  tab.click("Lift 1 layer")
  if each(false, true) {
    hold(tab, (7.8, 1.0), (4.0, 1.0))
  } else {
    fold(tab, (0.2, 1.0), (3.8, 1.0))
  }

  expect tab.count(css(".crease")) == 1
  if each(false, true) {
    tab.press(each("t", "ctrl+z", "ctrl+shift+z"))
  } else {
    save_elsewhere(tab, each("", "e.1", "e.0_s.0"))
  }

  expect tab.count(css(".crease")) == 0 and tab.count(css(".holding")) == 0
}
