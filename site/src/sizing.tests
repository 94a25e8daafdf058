import test_tabs { BrowserTab, css, open_tab, role }
import ./helpers/player { open_sheet, set_size }

with test_tabs

fn introduction(tab: BrowserTab) -> Text { tab.texts(css(".booklet hgroup p"))[0] }

fn refusal(tab: BrowserTab) -> Text { tab.texts(css("#size-refusal")).join("") }

fn expect_size(tab: BrowserTab, millimeters: Int) {
  expect tab.value("Side of your paper") == "{millimeters}" and refusal(tab) == ""
  expect introduction(tab)
    .starts_with("Begin with a {millimeters} mm square of paper, white side up.")
}

test "the size starts at 150, and one that's entered serves every card and outlasts a reload" {
  tab = open_sheet("house", "se.-4_sw.-4")
  expect_size(tab, 150)
  millimeters = each(75, 200, 300)
  set_size(tab, " {millimeters} ")
  expect_size(tab, millimeters)
  tab.reload()
  tab.visit("/?card=fox&view=opened")
  expect_size(tab, millimeters)
}

test "a size in the eighties takes \"an\"" {
  tab = open_sheet("house", "se.-4_sw.-4")
  set_size(tab, "85")
  expect introduction(tab).starts_with("Begin with an 85 mm square")
}

test "any other entry gets a message that names the range, and the last good size stays" {
  tab = open_sheet("house", "se.-4_sw.-4")
  set_size(tab, "120")
  entry = each("74", "301", "12.5", "", "150.5", "-150", "1e2", "wide", "99999999999999999999")
  set_size(tab, entry)
  expect refusal(tab) == "Enter a whole number from 75 to 300. The size is still 120 mm."
  expect tab.value("Side of your paper") == entry and introduction(tab).contains(" 120 mm ")
  expect tab.attribute("Side of your paper", "aria-invalid") == "true"
  set_size(tab, "120")
  expect_size(tab, 120)
}

test "a size that's passed on the way to a longer number isn't taken" {
  tab = open_sheet("house", "se.-4_sw.-4")
  for entry in ["1", "10", "100", "1000"] { tab.type("Side of your paper", entry) }
  tab.press("tab")
  expect refusal(tab).ends_with("still 150 mm.")
}

test "the size follows another tab, even over a bad entry, and neither loses the other's work" {
  (first, second) = (open_sheet("house", "se.-4_sw.-4"), open_tab("/?card=fox&view=opened"))
  set_size(first, "74")
  set_size(second, "210")
  expect_size(first, 210)

  first.click(role(:link, "Back to the table"))
  first.click("Undo")
  expect_size(second, 210)
  set_size(second, "99")
  first.reload()
  first.click("Open the sheet")
  expect_size(first, 99)
  expect first.count(css(".step")) == 1
}

test "a bad saved size gives 150, and loses nothing else" {
  tab = open_sheet("house", "se.-4_sw.-4")
  set_size(tab, "200")
  tab.store(:local, "both-sides-size", each("74", "301", "12.5", "null", "", "\{", `"wide"`))
  expect_size(tab, 150)
  tab.reload()
  expect_size(tab, 150)
  expect tab.count(css(".step")) == 2
}

test "a size that can't be saved is still used" {
  tab = open_sheet("house", "se.-4_sw.-4")
  tab.set_storage_full(true)
  set_size(tab, "200")
  expect_size(tab, 200)
}
