import test_tabs { BrowserTab, css, open_tab, role }
import ./player { fold, fold_house, on_table }

with test_tabs

fn folds(tab: BrowserTab) -> Text { tab.texts(css(".figures dd"))[0] }

// A blank square with its top left corner at the center, and then its right half over its left.
fn open_design() -> BrowserTab {
  tab = open_tab("/?card=square")
  fold(tab, (-7.8, -7.8), (0.0, 0.0))
  fold(tab, (7.8, 1.0), (-7.8, 1.0))
  tab
}

test "a design comes back by Redo after starting over, a reload and a visit to another card" {
  tab = open_design()
  tab.click("Start over")
  tab.reload()
  tab.click(role(:link, "Fox"))
  expect tab.is_disabled("Redo")
  tab.click(role(:link, "Blank square"))
  expect folds(tab) == "0" and not tab.is_disabled("Redo")

  tab.click("Redo")
  tab.click("Redo")
  expect on_table(tab, [(-7.0, -6.5), (-3.0, 2.5), (3.0, 2.5)]) == "rr." and tab.is_disabled("Redo")
  tab.click("Open the sheet")
  expect tab.texts(css("figcaption"))
    == ["Fold down and to the right.", "Fold to the left.", "It’s done."]
}

test "Redo outlasts a reload, but not a new move" {
  tab = open_tab("/")
  fold_house(tab)
  tab.click("Undo")
  tab.reload()
  expect folds(tab) == "1" and not tab.is_disabled("Redo")
  tab.click("Turn over")
  tab.reload()
  expect folds(tab) == "1" and tab.is_disabled("Redo")
}
