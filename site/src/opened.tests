import test_tabs { css, open_tab, role, wait }
import ./helpers/player { booklet_heading, challenge, fold, fold_house, open_sheet, runs_in }

with test_tabs

test "the house unfolds, and shows two valleys from the top of the sheet to its sides" {
  tab = open_tab("/")
  expect not tab.is_visible("Open the sheet")
  fold_house(tab)
  tab.click("Open the sheet")
  wait(200ms)
  expect tab.count(css("#sheet .flap")) == 1 and tab.count(css(".pattern")) == 0
  wait(1s)

  valleys = runs_in(tab, ".pattern .valley")
  expect valleys.size == 16 and valleys.all(ends => ends.all(it => it.x.abs() == it.y + 8.0))
  expect runs_in(tab, ".pattern .mountain").is_empty()
  expect runs_in(tab, ".pattern .shows-red").size == 64
  expect tab.texts(css(".legend li")) == ["Valley fold", "Shows red", "Shows white"]
}

test "going back while the sheet is opening finds the paper still folded" {
  tab = open_sheet("house", "se.-4_sw.-4")
  wait(200ms)
  tab.click("Back to the table")
  expect tab.count(css(".flap")) == 0 and tab.is_visible("Folded")
}

test "the next card follows, with a fresh sheet" {
  tab = open_sheet("house", "se.-4_sw.-4")
  tab.click(role(:link, "Next: Mountain"))
  expect tab.texts(css(".goal-card h2")) == ["Mountain"] and tab.is_disabled("Undo")
}

test "a diamond's creases are drawn on a diamond" {
  tab = open_sheet("mountain", "nw.0")
  wait(1s)
  valleys = runs_in(tab, ".pattern .valley")
  expect valleys.size == 16 and valleys.all(ends => ends.all(it => it.y == 0.0))
}

test "the legend has just the kinds of crease that the sheet has, and then the tints" {
  tab = open_tab("/?card=square")
  fold(tab, (-7.8, 1.0), (7.8, 1.0))
  tab.click("Lift 1 layer")
  fold(tab, (7.8, 1.0), (-7.8, 1.0))
  tab.click("Turn over")
  tab.click("Lift all layers")
  fold(tab, (1.0, -7.8), (1.0, 7.8))
  tab.click("Open the sheet")
  expect tab.texts(css(".legend li"))
    == ["Mountain fold", "Folded and opened again", "Shows red", "Shows white"]
}

test "an unfinished card opens as one's own design, is shared as that, and still offers the next" {
  tab = open_tab("/?card=fox")
  fold(tab, (0.0, -11.0), (0.0, 11.0))
  tab.click("Open the sheet")
  expect booklet_heading(tab) == "Your own design, in 1 fold"
  expect tab.texts(css(".onward a")) == ["Back to the table", "Next: Puppy"]
  expect challenge(tab) == "diamond_se.0"
}

test "no card follows the last one, a blank sheet or a friend's card" {
  tab = open_sheet(each("checkered-flag", "square", "diamond", "square_s.0"), "e.0")
  expect tab.texts(css(".onward a")) == ["Back to the table"]
}
