import test_tabs { css, open_blank_tab, open_tab, role }
import ./player { fold, fold_house, on_table, open_draft, runs_in }

with test_tabs

test "each card keeps its own paper, even after a reload" {
  tab = open_tab("/")
  tab.click("Turn over")
  tab.click(role(:link, "Fox"))
  expect tab.texts(css(".goal-card h2")) == ["Fox"] and tab.is_disabled("Undo")

  // The fox is folded from a diamond.
  expect on_table(tab, [(0.1, -10.0), (7.0, -7.0)]) == "w."
  tab.reload()
  tab.click(role(:link, "House"))
  expect on_table(tab, [(7.0, -6.5)]) == "r"
  tab.click("Undo")
  expect on_table(tab, [(7.0, -6.5)]) == "w"
}

test "a card keeps its best result, which earns a star at par" {
  tab = open_draft("house", "e.0_w.0.1.1.0.top")
  expect tab.is_visible("0 of 12 folded")
  fold_house(tab)
  expect tab.is_visible("1 of 12 folded") and tab.count(css(".at-par")) == 0
  expect tab.name_of(css(".award")) == "Folded in 4, and par is 2"

  tab.click("Start over")
  test_tabs.wait(2s)
  fold_house(tab)
  fold(tab, (1.0, 7.8), (1.0, 4.0))
  tab.reload()
  expect tab.name_of(css(".at-par")) == "Folded in 2, and par is 2"
}

test "two tabs on one card share its paper" {
  (first, second) = (open_tab("/"), open_tab("/"))
  first.click("Turn over")
  expect on_table(second, [(1.0, 0.5)]) == "r"
  second.click("Undo")
  expect on_table(first, [(1.0, 0.5)]) == "w"
}

test "a damaged draft gives a fresh sheet" {
  tab = open_draft("house", each("e.0_e.1.1.0.0.top", "nonsense"))
  expect tab.is_disabled("Undo") and on_table(tab, [(-7.0, 0.5)]) == "w"
}

test "a link to no card says so" {
  tab = open_tab("/?card=walrus")
  expect tab.is_visible("That link isn’t to any card, so here’s the first one.")
  expect tab.texts(css(".goal-card h2")) == ["House"]
}

test "starting over is saved, and so is a redo" {
  tab = open_draft("house", "se.-4_sw.-4")
  tab.click("Start over")
  redoes = each(false, true)
  if redoes { tab.click("Redo") }
  tab.reload()
  expect tab.texts(css(".figures dd"))[0] == if redoes { "1" } else { "0" }
}

test "a card's best result can be read without a mouse" {
  tab = open_draft("house", "se.-4")
  fold(tab, (7.8, -7.8), (0.0, 0.0))
  tab.focus(role(:link, "Mountain"))
  tab.press("shift+tab")
  test_tabs.wait(1s)
  expect tab.texts(role(:tooltip)) == ["Folded in 2, and par is 2"]
}

test "every card in the rack shows both colors, and the old Heart's and Swan's bests don't count" {
  tab = open_blank_tab()
  tab.store(
    :local,
    "both-sides",
    `{"drafts": {}, "fewest_folds": {"house": 2, "heart": 3, "swan": 7}}`,
  )
  tab.visit("/")
  for n in 1..=12 {
    picture = ".rack ul:first-of-type li:nth-child({n}) .picture"
    for side in ["red", "white"] {
      expect not runs_in(tab, "{picture} .{side} .fill").is_empty()
    }
  }

  expect tab.is_visible("1 of 12 folded") and tab.count(css(".award")) == 1
}
