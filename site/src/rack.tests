import test_tabs { css, open_blank_tab, open_tab, role, wait }
import ./helpers/player { fold, fold_house, on_table, open_draft, runs_in }

with test_tabs

test "each card keeps its own paper, even after a reload" {
  tab = open_tab("/")
  tab.click("Turn over")
  tab.click(role(:link, "Fox"))
  expect tab.texts(css(".goal-card h2")) == ["Fox"] and tab.is_disabled("Undo")

  // The fox is folded from a diamond.
  expect on_table(tab, [(0.1, -10.0), (7.0, -7.0)]) == "w."
  tab.reload()
  tab.click(role(:link, "House"))
  expect on_table(tab, [(7.0, -6.5)]) == "r"
  tab.click("Undo")
  expect on_table(tab, [(7.0, -6.5)]) == "w"
}

test "a card keeps its best result, which earns a star at par" {
  tab = open_draft("house", "e.0_w.0.1.1.0.top")
  expect tab.is_visible("0 of 12 folded")
  fold_house(tab)
  expect tab.is_visible("1 of 12 folded") and tab.count(css(".at-par")) == 0
  expect tab.name_of(css(".award")) == "Folded in 4, and par is 2"

  tab.click("Start over")
  wait(2s)
  fold_house(tab)
  fold(tab, (1.0, 7.8), (1.0, 4.0))
  tab.reload()
  expect tab.name_of(css(".at-par")) == "Folded in 2, and par is 2"
}

test "two tabs on one card share its paper" {
  (first, second) = (open_tab("/"), open_tab("/"))
  first.click("Turn over")
  expect on_table(second, [(1.0, 0.5)]) == "r"
  second.click("Undo")
  expect on_table(first, [(1.0, 0.5)]) == "w"
}

test "a save that's damaged as a whole starts every card afresh" {
  tab = open_blank_tab()
  tab.store(:local, "both-sides", `{"drafts": {"house": "se.-4"}, "fewest_folds": {"house": 2`)
  tab.visit("/")
  expect tab.is_disabled("Undo") and tab.is_visible("0 of 12 folded")
}

test "a damaged draft gives a fresh sheet" {
  tab = open_draft("house", each("e.0_e.1.1.0.0.top", "nonsense"))
  expect tab.is_disabled("Undo") and on_table(tab, [(-7.0, 0.5)]) == "w"
}

test "a link to no card says so" {
  tab = open_tab("/?card=walrus")
  expect tab.is_visible("That link isn’t to any card, so here’s the first one.")
  expect tab.texts(css(".goal-card h2")) == ["House"]
}

test "starting over is saved, and so is a redo" {
  tab = open_draft("house", "se.-4_sw.-4")
  tab.click("Start over")
  redoes = each(false, true)
  if redoes { tab.click("Redo") }
  tab.reload()
  expect tab.texts(css(".figures dd"))[0] == if redoes { "1" } else { "0" }
}

test "a card's best result can be read without a mouse" {
  tab = open_draft("house", "se.-4")
  fold(tab, (7.8, -7.8), (0.0, 0.0))
  tab.focus(role(:link, "Mountain"))
  tab.press("shift+tab")
  wait(1s)
  expect tab.texts(role(:tooltip)) == ["Folded in 2, and par is 2"]
}

test "every card in the rack shows both colors, and the old Heart's and Swan's bests don't count" {
  tab = open_blank_tab()
  tab.store(
    :local,
    "both-sides",
    `{"drafts": {}, "fewest_folds": {"house": 2, "heart": 3, "swan": 7}}`,
  )
  tab.visit("/")
  for n in 1..=12 {
    picture = ".rack ul:first-of-type li:nth-child({n}) .picture"
    for side in ["red", "white"] {
      expect not runs_in(tab, "{picture} .{side} .fill").is_empty()
    }
  }

  expect tab.is_visible("1 of 12 folded") and tab.count(css(".award")) == 1
}

// Each card's solution when the deck was first dealt. Saves from then have results for these.
const first_deck: List<(Text, Text)> = [
  ("house", "se.-4_sw.-4"),
  ("mountain", "nw.0_se.-5.1.-4.-4.right_nw.4.1.-2.-2.top"),
  ("heart", "w.-1_n.-1_turn_se.-4.1.-1.-4.left_turn"),
  ("gem", "se.-4_se.0_turn_e.-1_s.-1_turn"),
  ("candle", "turn_n.-2_sw.-2_ne.-2_nw.-2"),
  ("hat", "turn_nw.-2_nw.1_turn_nw.2_sw.-5_ne.-5_turn"),
  ("sailboat", "turn_s.-1_turn_se.0_n.-3_e.1_se.3_ne.-1_turn"),
  ("fox", "se.-2_turn_nw.-3.1.1.1.right_turn_w.-2_n.-2_turn_sw.-4_ne.-4_turn"),
  ("puppy", "nw.-4_turn_nw.-1_turn_w.-1_n.-1_turn_se.-5.1.-2.-4.left_turn_se.-5"),
  ("robin", "se.0_nw.-5.1.3.1.right_turn_w.-2_sw.-1_nw.-5_e.-1.2.-2.-1.bottom_turn"),
  ("swan", "turn_se.0_w.-1_nw.-2_sw.1_e.-3.2.-4.-1.bottom_ne.-3.2.-2.1.left_w.0_turn"),
  (
    "checkered-flag",
    "se.1_s.3_turn_e.-2_turn_n.-7_turn_nw.-5.4.-1.5.right_turn_e.1_turn_e.-4_turn",
  ),
]

test "an old save keeps its paper, and its best counts just if that paper still makes the picture" {
  set_time_limit(60s)
  (id, moves) = first_deck[each(0..12)]
  tab = open_blank_tab()
  saved = "\{\"drafts\": \{\"{id}\": \"{moves}\"}, \"fewest_folds\": \{\"{id}\": 9}}"
  tab.store(:local, "both-sides", saved)
  tab.visit("/?card={id}")
  is_same_picture = id != "heart" and id != "swan"
  expect tab.is_visible("Folded") == is_same_picture and not tab.is_disabled("Undo")
  expect tab.is_visible("1 of 12 folded") == is_same_picture
}

test "a redrawn card earns a best of its own, which an old and better one doesn't replace" {
  tab = open_blank_tab()
  saved = `{"drafts": {"heart": "se.-4_turn_w.-1_n.-1"}, "fewest_folds": {"heart": 1}}`
  tab.store(:local, "both-sides", saved)
  tab.visit("/?card=heart")
  tab.click("Turn over")
  tab.reload()
  expect tab.name_of(css(".award")) == "Folded in 3, and par is 3"
}
