import test_tabs { BrowserTab, css, open_tab, role }
import ./helpers/player { fold, fold_house, on_table, open_draft }
import ./helpers/reader { expect_drawn }
import ./notation

with test_tabs

fn folds(tab: BrowserTab) -> Text { tab.texts(css(".figures dd"))[0] }

// A blank square with its top left corner at the center, and then its right half over its left.
fn open_design() -> BrowserTab {
  tab = open_tab("/?card=square")
  fold(tab, (-7.8, -7.8), (0.0, 0.0))
  fold(tab, (7.8, 1.0), (-7.8, 1.0))
  tab
}

test "a design comes back by Redo after starting over, a reload and a visit to another card" {
  tab = open_design()
  tab.click("Start over")
  tab.click("Keep folding")
  expect folds(tab) == "2" and tab.is_disabled("Redo")

  tab.click("Start over")
  tab.click("Yes, start over")
  tab.reload()
  tab.click(role(:link, "Fox"))
  expect tab.is_disabled("Redo")
  tab.click(role(:link, "Blank square"))
  expect folds(tab) == "0" and not tab.is_disabled("Redo")

  tab.click("Redo")
  tab.click("Redo")
  expect on_table(tab, [(-7.0, -6.5), (-3.0, 2.5), (3.0, 2.5)]) == "rr." and tab.is_disabled("Redo")
  tab.click("Open the sheet")
  expect tab.texts(css("figcaption")) == [
    "Fold down and to the right. The flap is 53 mm deep.",
    "Fold to the left. The flap is 75 mm deep.",
    "It’s done, and measures 75 by 150 mm.",
  ]
}

test "Redo outlasts a reload, but not a new move" {
  tab = open_tab("/")
  fold_house(tab)
  tab.click("Undo")
  tab.reload()
  expect folds(tab) == "1" and not tab.is_disabled("Redo")
  tab.click("Turn over")
  tab.reload()
  expect folds(tab) == "1" and tab.is_disabled("Redo")
}

type Press = undo | redo | start_over | turn_over
type Interruption = reload | other_card | other_tab

test "whatever comes between two presses, Undo and Redo do what they would have done" {
  set_time_limit(120s)
  interruption = each(Interruption.reload, Interruption.other_card, Interruption.other_tab)
  moves = "e.0_w.-3.1.3.0.top_turn_s.0"
  var model = notation.replay(:square, moves) else panic("it was refused")
  tabs = [open_draft("house", moves), open_tab("/")]
  presses: List<Press> = [
    :undo, :undo, :redo, :start_over, :undo, :redo, :redo, :redo, :undo, :turn_over, :redo,
    :turn_over, :undo, :start_over,
  ]

  var at = 0
  for press in presses {
    tab = tabs[at]
    match press {
      :undo => {
        tab.press("ctrl+z")
        model.undo()
      }
      :redo => {
        tab.press("ctrl+shift+z")
        model.redo()
      }
      :start_over => {
        tab.click("Start over")
        model.start_over()
      }
      :turn_over => {
        tab.press("t")
        model.make(:turn_over)
      }
    }

    match interruption {
      :reload => tab.reload()
      :other_card => for title in ["Blank square", "House"] { tab.click(role(:link, title)) }
      :other_tab => at = 1 - at
    }

    expect folds(tabs[at]) == "{model.fold_count()}"
    expect tabs[at].is_disabled("Undo") == model.steps.is_empty()
    expect tabs[at].is_disabled("Redo") == model.undone.is_empty()
  }

  while not model.undone.is_empty() {
    tabs[at].click("Redo")
    model.redo()
  }

  // A reload cuts short the move that's playing out.
  tabs[at].reload()
  expect tabs[at].is_disabled("Redo")
  expect_drawn(tabs[at], "#table .resting", model.paper, :square)
}

test "a tab hears that Redo has changed, even when the paper hasn't" {
  tab = open_draft("house", "se.-4_sw.-4")
  tab.click("Undo")
  tab.store(:local, "both-sides", `{"drafts": {"house": "se.-4"}}`)
  expect folds(tab) == "1" and tab.is_disabled("Redo")
}

test "Start over asks first just on a blank sheet that has a fold" {
  set_time_limit(60s)
  (id, is_blank) = each(("square", true), ("diamond", true), ("fox", false), ("square_s.1", false))
  (moves, has_fold) = each(("turn", false), ("e.0", true), ("e.0_turn", true))
  tab = open_draft(id, moves)
  tab.click("Start over")
  asks = is_blank and has_fold
  expect tab.is_visible("Yes, start over") == asks
  expect (tab.stored(:local, "both-sides") else "").contains(`"drafts":{"` + id + `":""}`) != asks
}

test "however the question is declined, and whatever is pressed meanwhile, nothing changes" {
  tab = open_draft("square", "e.0_s.0_turn")
  tab.click("Undo")
  before = tab.stored(:local, "both-sides")
  tab.click("Start over")
  for key in ["t", "ctrl+z"] { tab.press(key) }
  if each(false, true) { tab.click("Keep folding") } else { tab.press("escape") }
  expect not tab.is_visible("Yes, start over") and tab.stored(:local, "both-sides") == before
  expect folds(tab) == "2" and not tab.is_disabled("Redo")
}

test "the question goes with the card that it was about" {
  tab = open_draft("house", "se.-4")
  tab.click(role(:link, "Blank square"))
  tab.store(:local, "both-sides", `{"drafts": {"house": "se.-4", "square": "e.0"}}`)
  tab.click("Start over")
  expect tab.is_visible("Yes, start over")
  tab.back()
  expect not tab.is_visible("Yes, start over") and folds(tab) == "1"
}
