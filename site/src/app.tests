import test_tabs { css, open_tab, role, wait }
import ./helpers/player { colors_at, on_table, open_draft }

with test_tabs

test "the first card is a house with a red roof, beside a white sheet" {
  tab = open_tab("/")
  expect tab.is_visible("House") and tab.is_visible("Par 2")
  expect colors_at(tab, ".goal-card svg > g", [(-7.0, -7.5), (1.0, -3.0), (1.0, 3.0)]) == ".rw"
  expect on_table(tab, [(-7.0, -7.5), (1.0, 3.0), (9.0, 0.0)]) == "ww."
}

test "the sheet can be turned over, and that can be undone and redone" {
  tab = open_tab("/")
  expect tab.is_disabled("Undo") and tab.is_disabled("Redo")
  tab.click("Turn over")
  expect on_table(tab, [(1.0, 3.0)]) == "r"
  tab.click("Undo")
  expect on_table(tab, [(1.0, 3.0)]) == "w"
  tab.click("Redo")
  expect on_table(tab, [(1.0, 3.0)]) == "r"
}

test "on a phone, the card, the paper and the controls are all on the screen at once" {
  tab = open_draft("checkered-flag", "se.1_s.3")
  tab.resize(375, 667)
  expect not tab.overflows_horizontally(css("html"))
  undo = tab.bounding_box("Undo")
  expect undo.y + undo.height <= 667.0 and tab.bounding_box(css("#table")).width >= 300.0

  tab.click("Open the sheet")
  expect not tab.overflows_horizontally(css("html"))
}

test "choosing a card from the foot of a phone's page brings the table back into view" {
  tab = open_tab("/")
  tab.resize(375, 667)
  tab.click(role(:link, "Swan"))
  expect tab.bounding_box(css(".goal-card")).y >= 0.0
}

test "nothing that's pressed at random breaks the page" {
  set_time_limit(120s)
  open_draft("fox", "se.-2_turn").run_random_steps(80)
}

test "a button that's only an icon has a tooltip" {
  tab = open_draft("house", "turn")
  tab.hover("Start over")
  wait(1s)
  expect tab.texts(role(:tooltip)) == ["Start over"]
}
