import test_tabs { BrowserTab, css, open_tab, role }
import ./helpers/player { figures, fold, hold, open_draft }

with test_tabs

fn line(tab: BrowserTab) -> Text { player.advice(tab) }

test "a flap that's pinned under another gets the reason alone, since no layers would open it" {
  tab = open_tab("/?card=square")
  fold(tab, (-7.8, 1.0), (-0.2, 1.0))
  fold(tab, (3.0, -7.8), (3.0, -0.2))
  tab.click("Lift 1 layer")
  fold(tab, (-1.0, 4.5), (-7.0, 4.5))
  expect line(tab) == "That would pass through the marked layer."
    and tab.count(css(".blocked")) == 1

  tab.click("Lift 2 layers")
  fold(tab, (-1.0, -0.5), (-7.0, -0.5))
  expect line(tab) == "That would tear the paper where it’s marked." and tab.count(css(".tear")) > 0
}

test "a tear that All would avoid still says to lift more" {
  tab = open_tab("/?card=square")
  fold(tab, (7.8, 1.0), (-7.8, 1.0))
  tab.click("Lift 1 layer")
  fold(tab, (-0.1, -7.9), (-4.0, -4.0))
  expect line(tab) == "That would tear the paper where it’s marked. Lift more layers."
  tab.click("Lift all layers")
  fold(tab, (-0.1, -7.9), (-4.0, -4.0))
  expect figures(tab) == ["2"]
}

test "a flap that can be lifted with the layer on it still says to pinch there" {
  tab = open_draft("square", "e.-1")
  tab.click("Lift 1 layer")
  fold(tab, (7.8, 1.0), (-3.8, 1.0))
  expect line(tab) == "That would pass through the marked layer. Pinch there, and lift more."
  tab.click("Lift 2 layers")
  fold(tab, (3.5, 1.0), (0.5, 1.0))
  expect figures(tab) == ["2"]
}

test "a packet that opens at two layers, but not at one or with All, says to lift more" {
  tab = open_draft("square", "e.0_s.0")
  for (choice, outcome) in [
    ("Lift 1 layer", "That would tear the paper where it’s marked. Lift more layers."),
    ("Lift 3 layers", "That would tear the paper where it’s marked."),
    ("Lift all layers", "That crease misses the paper."),
  ] {
    tab.click(choice)
    fold(tab, (4.5, 1.0), (4.5, -1.0))
    expect line(tab) == outcome
  }

  tab.click("Lift 2 layers")
  fold(tab, (4.5, 1.0), (4.5, -1.0))
  expect figures(tab) == ["3"]
}

const words_for_keys = "Press Enter to fold, or Escape to put the flap back."
const words_for_pointer = "Let go to fold, or go back to where you began."

fn hold_by_keys(tab: BrowserTab) {
  tab.focus(css("#table"))
  for key in ["enter", "down", "down", "down", "down"] { tab.press(key) }
}

test "a flap that's held by the keyboard names the keys" {
  tab = open_tab("/?card=square")
  hold_by_keys(tab)
  expect line(tab) == words_for_keys
}

test "whatever took hold of the flap last, doing what the line says folds it or puts it back" {
  set_time_limit(60s)
  tab = open_tab("/?card=square")
  (is_by_keys, has_tried_other, folds) = (each(false, true), each(false, true), each(false, true))
  if is_by_keys {
    hold_by_keys(tab)
    if has_tried_other { tab.point_at(css("#table"), 5.0, 5.0) }
    expect line(tab) == words_for_keys
    tab.press(if folds { "enter" } else { "escape" })
  } else {
    if has_tried_other { hold_by_keys(tab) }
    hold(tab, (-7.8, 1.0), (0.0, 1.0))
    if has_tried_other { tab.press("right") }
    expect line(tab) == words_for_pointer
    if not folds { tab.point_at(css("#table"), -7.8, 1.0) }
    tab.pointer_up()
  }

  expect figures(tab) == [if folds { "1" } else { "0" }]
  expect tab.count(css(".holding")) == 0
}

test "a hint comes before Compare, and that before the tip, and another card starts with neither" {
  tab = open_tab("/?card=mountain")
  expect line(tab) == "The snow is the sheet’s inside. Set Lift to 1 to fold just the top layer."
  tab.click("Compare")
  expect line(tab) == "The card is outlined where it fits best. The stripes show what differs."
  tab.click("Hint")
  expect line(tab) == "Fold up."
  tab.click(role(:link, "Heart"))
  expect ["Compare", "Hint"].all(button => tab.attribute(button, "aria-pressed") == "false")
  expect line(tab) == "Some folds belong on the back. Turn over to make them."
}
