import test_tabs { BrowserTab, css, open_blank_tab, open_tab, role, wait }
import ./helpers/player { open_sheet, set_size }
import ./helpers/saves { plant, save_of }

with test_tabs

const button = "Print a sheet to fold"

fn explanation(tab: BrowserTab) -> Text { tab.texts(css("#about-sheet"))[0] }

// Which of the diagrams, the crease pattern and the sheet to fold a printout would have.
fn on_paper(tab: BrowserTab) -> List<Text> {
  wait(100ms)
  tab.set_printing(true)
  parts: List<Text> = [".booklet", "#sheet", ".white-face", ".red-face"]
  shown = parts.filter(it => tab.is_visible(css(it)))
  tab.set_printing(false)
  shown
}

test "the sheet can be printed at 180 mm, but not at 181" {
  tab = open_sheet("house", "se.-4_sw.-4")
  set_size(tab, "180")
  expect tab.is_enabled(button) and tab.count(css(".printed")) == 2
  set_size(tab, each("181", "200"))
  expect tab.is_disabled(button) and tab.count(css(".printed")) == 0
  expect explanation(tab)
    == "A square above 180 mm won’t fit on the page. Choose a smaller size to print it."
}

test "with no folds, the button is disabled and says so" {
  tab = open_sheet("square", "e.0_s.0")
  expect tab.is_enabled(button)
  tab.click(role(:link, "Back to the table"))
  tab.click("Start over")
  tab.click("Yes, start over")
  if each(false, true) { tab.click("Turn over") }
  tab.visit("/?card=square&view=opened")
  expect tab.is_disabled(button) and explanation(tab) == "There are no folds to print yet."
}

test "the sheet follows the folds that another tab undoes" {
  tab = open_sheet("house", "se.-4_sw.-4")
  expect tab.count(css(".fold-line")) == 2
  open_tab("/").click("Undo")
  expect tab.count(css(".fold-line")) == 1 and tab.count(css(".step")) == 1
}

test "on a phone, the sheet stays chosen until the next touch, and Print gives the diagrams" {
  tab = open_blank_tab()
  tab.add_touch_screen()
  plant(tab, save_of([("house", "se.-4_sw.-4")]))
  tab.visit("/?view=opened")
  tab.resize(320, 600)
  expect not tab.overflows_horizontally(css("html"))
  expect on_paper(tab) == [".booklet", "#sheet"]
  tab.tap(button)
  expect on_paper(tab) == [".white-face", ".red-face"]
  tab.tap(each("Print"[..], css(".to-fold h2")[..]))
  expect on_paper(tab) == [".booklet", "#sheet"]
}
