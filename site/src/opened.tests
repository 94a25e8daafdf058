import test_tabs { css, open_tab, role, wait }
import ./player { fold_house, open_draft, runs_in }

with test_tabs

test "the house unfolds, and shows two valleys from the top of the sheet to its sides" {
  tab = open_tab("/")
  expect not tab.is_visible("Open the sheet")
  fold_house(tab)
  tab.click("Open the sheet")
  wait(200ms)
  expect tab.count(css("#sheet .flap")) == 1 and tab.count(css(".pattern")) == 0
  wait(1s)

  valleys = runs_in(tab, ".pattern .valley")
  expect valleys.size == 16 and valleys.all(ends => ends.all(it => it.x.abs() == it.y + 8.0))
  expect runs_in(tab, ".pattern .mountain").is_empty()
  expect runs_in(tab, ".pattern .shows-red").size == 64
  expect tab.texts(css(".legend li")) == ["Valley fold", "Shows red", "Shows white"]
}

test "going back while the sheet is opening finds the paper still folded" {
  tab = open_draft("house", "se.-4_sw.-4")
  tab.click("Open the sheet")
  wait(200ms)
  tab.click("Back to the table")
  expect tab.count(css(".flap")) == 0 and tab.is_visible("Folded")
}

test "the next card follows, with a fresh sheet" {
  tab = open_draft("house", "se.-4_sw.-4")
  tab.click("Open the sheet")
  tab.click(role(:link, "Next: Mountain"))
  expect tab.texts(css(".goal-card h2")) == ["Mountain"] and tab.is_disabled("Undo")
}

test "a diamond's creases are drawn on a diamond" {
  tab = open_draft("mountain", "nw.0")
  tab.click("Open the sheet")
  wait(1s)
  valleys = runs_in(tab, ".pattern .valley")
  expect valleys.size == 16 and valleys.all(ends => ends.all(it => it.y == 0.0))
}
