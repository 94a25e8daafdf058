import test_tabs { css, role, wait }
import ./helpers/player { fold, fold_house, open_draft, runs_in }
import ./helpers/saves { open_with, save_of }

with test_tabs

test "a card keeps its best result, which earns a star at par" {
  tab = open_draft("house", "e.0_w.0.1.1.0.top")
  expect tab.is_visible("0 of 12 folded")
  fold_house(tab)
  expect tab.is_visible("1 of 12 folded") and tab.count(css(".at-par")) == 0
  expect tab.name_of(css(".award")) == "Folded in 4, and par is 2"

  tab.click("Start over")
  wait(2s)
  fold_house(tab)
  fold(tab, (1.0, 7.8), (1.0, 4.0))
  tab.reload()
  expect tab.name_of(css(".at-par")) == "Folded in 2, and par is 2"
}

test "a card's best result can be read without a mouse" {
  tab = open_draft("house", "se.-4")
  fold(tab, (7.8, -7.8), (0.0, 0.0))
  tab.focus(role(:link, "Mountain"))
  tab.press("shift+tab")
  wait(1s)
  expect tab.texts(role(:tooltip)) == ["Folded in 2, and par is 2"]
}

test "every card in the rack shows both colors, and the old Heart's and Swan's bests don't count" {
  tab = open_with(save_of([], bests: [("house", 2), ("heart", 3), ("swan", 7)]), "/")
  for n in 1..=12 {
    picture = ".rack ul:first-of-type li:nth-child({n}) .picture"
    for side in ["red", "white"] {
      expect not runs_in(tab, "{picture} .{side} .fill").is_empty()
    }
  }

  expect tab.is_visible("1 of 12 folded") and tab.count(css(".award")) == 1
}
