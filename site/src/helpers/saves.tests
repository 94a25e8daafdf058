// Helpers that plant a save in the browser, and read one back. They spell the JSON themselves, and
// leave out Redo as old saves do, so that a change to `Progress` can't hide that those don't open.
import test_tabs { BrowserTab, open_blank_tab }

const slot = "both-sides"

// `drafts` has the moves that were made on each card, and `bests` its fewest folds.
pub fn save_of(drafts: [(Str, Str)], bests: [(Str, Int)] = []) -> Text {
  papers = drafts.map(((card, moves)) => "\"{card}\": \"{moves}\"").join(", ")
  results = bests.map(((card, folds)) => "\"{card}\": {folds}").join(", ")
  rest = if bests.is_empty() { "" } else { ", \"fewest_folds\": \{{results}}" }
  "\{\"drafts\": \{{papers}}{rest}}"
}

// A tab that has the page open hears of it as it would of another tab's save.
pub fn plant(tab: BrowserTab, save: Str) { tab.store(:local, slot, save) }

pub fn open_with(save: Str, address: Str) -> BrowserTab {
  tab = open_blank_tab()
  plant(tab, save)
  tab.visit(address)
  tab
}

// It's empty if nothing has been saved.
pub fn save_in(tab: BrowserTab) -> Text { tab.stored(:local, slot) else "" }
