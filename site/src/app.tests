import test_tabs { open_tab }
import ./player { colors_at, on_table }

with test_tabs

test "the first card is a house with a red roof, beside a white sheet" {
  tab = open_tab("/")
  expect tab.is_visible("House") and tab.is_visible("Par 2")
  expect colors_at(tab, ".goal-card svg > g", [(-7.0, -7.5), (1.0, -3.0), (1.0, 3.0)]) == ".rw"
  expect on_table(tab, [(-7.0, -7.5), (1.0, 3.0), (9.0, 0.0)]) == "ww."
}

test "the sheet can be turned over, and that can be undone and redone" {
  tab = open_tab("/")
  expect tab.is_disabled("Undo") and tab.is_disabled("Redo")
  tab.click("Turn over")
  expect on_table(tab, [(1.0, 3.0)]) == "r"
  tab.click("Undo")
  expect on_table(tab, [(1.0, 3.0)]) == "w"
  tab.click("Redo")
  expect on_table(tab, [(1.0, 3.0)]) == "r"
}
