import test_tabs { BrowserTab, css, open_tab, role }
import ./helpers/player { captions, figures, fold, fold_house, on_table, open_draft }
import ./helpers/reader { expect_drawn }
import ./helpers/samples { replayed }
import ./helpers/saves { open_with, plant, save_in, save_of }

with test_tabs

// A blank square with its top left corner at the center, and then its right half over its left.
fn open_design() -> BrowserTab {
  tab = open_tab("/?card=square")
  fold(tab, (-7.8, -7.8), (0.0, 0.0))
  fold(tab, (7.8, 1.0), (-7.8, 1.0))
  tab
}

test "a design comes back by Redo after starting over, a reload and a visit to another card" {
  tab = open_design()
  tab.click("Start over")
  tab.click("Keep folding")
  expect figures(tab)[0] == "2" and tab.is_disabled("Redo")

  tab.click("Start over")
  tab.click("Yes, start over")
  tab.reload()
  tab.click(role(:link, "Fox"))
  expect tab.is_disabled("Redo")
  tab.click(role(:link, "Blank square"))
  expect figures(tab)[0] == "0" and not tab.is_disabled("Redo")

  tab.click("Redo")
  tab.click("Redo")
  expect on_table(tab, [(-7.0, -6.5), (-3.0, 2.5), (3.0, 2.5)]) == "rr." and tab.is_disabled("Redo")
  tab.click("Open the sheet")
  expect captions(tab) == [
    "Fold down and to the right. The flap is 53 mm deep.",
    "Fold to the left. The flap is 75 mm deep.",
    "It’s done, and measures 75 by 150 mm.",
  ]
}

test "Redo outlasts a reload, but not a new move" {
  tab = open_tab("/")
  fold_house(tab)
  tab.click("Undo")
  tab.reload()
  expect figures(tab)[0] == "1" and not tab.is_disabled("Redo")
  tab.click("Turn over")
  tab.reload()
  expect figures(tab)[0] == "1" and tab.is_disabled("Redo")
}

type Press = undo | redo | start_over | turn_over
type Interruption = reload | other_card | other_tab

test "whatever comes between two presses, Undo and Redo do what they would have done" {
  set_time_limit(120s)
  interruption = each(Interruption.reload, Interruption.other_card, Interruption.other_tab)
  moves = "e.0_w.-3.1.3.0.top_turn_s.0"
  var model = replayed(:square, moves)
  tabs = [open_draft("house", moves), open_tab("/")]
  presses: List<Press> = [
    :undo, :undo, :redo, :start_over, :undo, :redo, :redo, :redo, :undo, :turn_over, :redo,
    :turn_over, :undo, :start_over,
  ]

  var at = 0
  for press in presses {
    tab = tabs[at]
    match press {
      :undo => {
        tab.press("ctrl+z")
        model.undo()
      }
      :redo => {
        tab.press("ctrl+shift+z")
        model.redo()
      }
      :start_over => {
        tab.click("Start over")
        model.start_over()
      }
      :turn_over => {
        tab.press("t")
        model.make(:turn_over)
      }
    }

    match interruption {
      :reload => tab.reload()
      :other_card => for title in ["Blank square", "House"] { tab.click(role(:link, title)) }
      :other_tab => at = 1 - at
    }

    expect figures(tabs[at])[0] == "{model.fold_count()}"
    expect tabs[at].is_disabled("Undo") == model.steps.is_empty()
    expect tabs[at].is_disabled("Redo") == model.undone.is_empty()
  }

  while not model.undone.is_empty() {
    tabs[at].click("Redo")
    model.redo()
  }

  // A reload cuts short the move that's playing out.
  tabs[at].reload()
  expect tabs[at].is_disabled("Redo")
  expect_drawn(tabs[at], "#table .resting", model.paper, :square)
}

test "a tab hears that Redo has changed, even when the paper hasn't" {
  tab = open_draft("house", "se.-4_sw.-4")
  tab.click("Undo")
  plant(tab, save_of([("house", "se.-4")]))
  expect figures(tab)[0] == "1" and tab.is_disabled("Redo")
}

test "Start over asks first just on a blank sheet that has a fold" {
  set_time_limit(60s)
  (id, is_blank) = each(("square", true), ("diamond", true), ("fox", false), ("square_s.1", false))
  (moves, has_fold) = each(("turn", false), ("e.0", true), ("e.0_turn", true))
  tab = open_draft(id, moves)
  tab.click("Start over")
  asks = is_blank and has_fold
  expect tab.is_visible("Yes, start over") == asks
  expect save_in(tab).contains(`"drafts":{"` + id + `":""}`) != asks
}

test "however the question is declined, and whatever is pressed meanwhile, nothing changes" {
  tab = open_draft("square", "e.0_s.0_turn")
  tab.click("Undo")
  before = save_in(tab)
  tab.click("Start over")
  for key in ["t", "ctrl+z"] { tab.press(key) }
  if each(false, true) { tab.click("Keep folding") } else { tab.press("escape") }
  expect not tab.is_visible("Yes, start over") and save_in(tab) == before
  expect figures(tab)[0] == "2" and not tab.is_disabled("Redo")
}

test "the question goes with the card that it was about" {
  tab = open_draft("house", "se.-4")
  tab.click(role(:link, "Blank square"))
  plant(tab, save_of([("house", "se.-4"), ("square", "e.0")]))
  tab.click("Start over")
  expect tab.is_visible("Yes, start over")
  tab.back()
  expect not tab.is_visible("Yes, start over") and figures(tab)[0] == "1"
}

test "each card keeps its own paper, even after a reload" {
  tab = open_tab("/")
  tab.click("Turn over")
  tab.click(role(:link, "Fox"))
  expect tab.texts(css(".goal-card h2")) == ["Fox"] and tab.is_disabled("Undo")

  // The fox is folded from a diamond.
  expect on_table(tab, [(0.1, -10.0), (7.0, -7.0)]) == "w."
  tab.reload()
  tab.click(role(:link, "House"))
  expect on_table(tab, [(7.0, -6.5)]) == "r"
  tab.click("Undo")
  expect on_table(tab, [(7.0, -6.5)]) == "w"
}

test "two tabs on one card share its paper" {
  (first, second) = (open_tab("/"), open_tab("/"))
  first.click("Turn over")
  expect on_table(second, [(1.0, 0.5)]) == "r"
  second.click("Undo")
  expect on_table(first, [(1.0, 0.5)]) == "w"
}

test "a save that's damaged as a whole starts every card afresh" {
  whole = save_of([("house", "se.-4")], bests: [("house", 2)])
  tab = open_with(whole.first_bytes(whole.size - 2), "/")
  expect tab.is_disabled("Undo") and tab.is_visible("0 of 12 folded")
}

test "a damaged draft gives a fresh sheet" {
  tab = open_draft("house", each("e.0_e.1.1.0.0.top", "nonsense"))
  expect tab.is_disabled("Undo") and on_table(tab, [(-7.0, 0.5)]) == "w"
}

test "starting over is saved, and so is a redo" {
  tab = open_draft("house", "se.-4_sw.-4")
  tab.click("Start over")
  redoes = each(false, true)
  if redoes { tab.click("Redo") }
  tab.reload()
  expect figures(tab)[0] == if redoes { "1" } else { "0" }
}

// Each card's solution when the deck was first dealt. Saves from then have results for these.
const first_deck: List<(Text, Text)> = [
  ("house", "se.-4_sw.-4"),
  ("mountain", "nw.0_se.-5.1.-4.-4.right_nw.4.1.-2.-2.top"),
  ("heart", "w.-1_n.-1_turn_se.-4.1.-1.-4.left_turn"),
  ("gem", "se.-4_se.0_turn_e.-1_s.-1_turn"),
  ("candle", "turn_n.-2_sw.-2_ne.-2_nw.-2"),
  ("hat", "turn_nw.-2_nw.1_turn_nw.2_sw.-5_ne.-5_turn"),
  ("sailboat", "turn_s.-1_turn_se.0_n.-3_e.1_se.3_ne.-1_turn"),
  ("fox", "se.-2_turn_nw.-3.1.1.1.right_turn_w.-2_n.-2_turn_sw.-4_ne.-4_turn"),
  ("puppy", "nw.-4_turn_nw.-1_turn_w.-1_n.-1_turn_se.-5.1.-2.-4.left_turn_se.-5"),
  ("robin", "se.0_nw.-5.1.3.1.right_turn_w.-2_sw.-1_nw.-5_e.-1.2.-2.-1.bottom_turn"),
  ("swan", "turn_se.0_w.-1_nw.-2_sw.1_e.-3.2.-4.-1.bottom_ne.-3.2.-2.1.left_w.0_turn"),
  (
    "checkered-flag",
    "se.1_s.3_turn_e.-2_turn_n.-7_turn_nw.-5.4.-1.5.right_turn_e.1_turn_e.-4_turn",
  ),
]

test "an old save keeps its paper, and its best counts just if that paper still makes the picture" {
  set_time_limit(60s)
  (id, moves) = first_deck[each(0..12)]
  tab = open_with(save_of([(id, moves)], bests: [(id, 9)]), "/?card={id}")
  is_same_picture = id != "heart" and id != "swan"
  expect tab.is_visible("Folded") == is_same_picture and not tab.is_disabled("Undo")
  expect tab.is_visible("1 of 12 folded") == is_same_picture
}

test "a redrawn card earns a best of its own, which an old and better one doesn't replace" {
  old_save = save_of([("heart", "se.-4_turn_w.-1_n.-1")], bests: [("heart", 1)])
  tab = open_with(old_save, "/?card=heart")
  tab.click("Turn over")
  tab.reload()
  expect tab.name_of(css(".award")) == "Folded in 3, and par is 3"
}
