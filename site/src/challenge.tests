import test_tabs { BrowserTab, css, open_tab, role }
import ./helpers/player {
  advice, challenge, colors_at, fold, open_as_friend, open_sheet, remove_step,
}

with test_tabs

test "a design of one's own becomes a friend's card, which the friend can solve" {
  tab = open_tab("/")
  tab.click(role(:link, "Blank square"))
  expect not tab.is_visible("Hint") and tab.texts(css(".figures dt")) == ["Folds"]
  fold(tab, (-7.8, 1.0), (0.0, 1.0))
  tab.click("Turn over")
  tab.click("Turn over")
  tab.click("Open the sheet")
  expect challenge(tab) == "square_e.-2"

  friend = open_as_friend("square_e.-2")
  expect friend.is_visible("A friend’s card") and friend.is_visible("Par 1")
  expect friend.is_visible("Hint") and friend.is_disabled("Undo")
  expect colors_at(friend, ".goal-card svg > g", [(-5.0, 0.5), (-1.0, 0.5), (1.0, 0.5)]) == ".rw"
  fold(friend, (1.0, 7.8), (1.0, 0.0))
  expect friend.is_visible("Folded") and friend.is_visible("0 of 12 folded")
}

test "a solved card is shared as itself" {
  expect challenge(open_sheet("house", "sw.-4_se.-4")) == "house"
}

test "a link to no card says so" {
  tab = open_tab("/?card=walrus")
  expect tab.is_visible("That link isn’t to any card, so here’s the first one.")
  expect tab.texts(css(".goal-card h2")) == ["House"]
}

test "a link whose folds break the rules isn't dealt" {
  tab = open_tab("/?card=square_e.0_e.1.1.0.0.top")
  expect tab.texts(css(".goal-card h2")) == ["House"]
}

test "a card that came from a link with a plus sign in it can be passed on" {
  tab = open_tab("/?card=square_e.%2B1")
  fold(tab, (-1.0, 1.0), (5.0, 1.0))
  tab.click("Open the sheet")
  id = challenge(tab) else panic("no link was copied")
  expect open_as_friend(id).is_visible("A friend’s card")
}

// The left half goes onto the right and is opened again, and then the top half goes down.
fn fold_with_a_detour(tab: BrowserTab) {
  fold(tab, (-7.8, 1.0), (7.8, 1.0))
  tab.click("Lift 1 layer")
  fold(tab, (7.8, 1.0), (-7.8, 1.0))
  tab.click("Lift all layers")
  fold(tab, (1.0, -7.8), (1.0, 7.8))
}

const par_three = "square_e.0_w.0.1.2.0.left_s.0"

test "once a friend's spare steps are removed, the link deals the shorter way" {
  set_time_limit(60s)
  tab = open_tab("/?card={par_three}")
  fold_with_a_detour(tab)
  tab.click("Open the sheet")
  expect challenge(tab) == par_three
  for step in [2, 1] { remove_step(tab, step) }
  expect challenge(tab) == "square_s.0"
  tab.click("Back to the table")
  expect tab.address().ends_with("card={par_three}") and tab.is_visible("Par 3")

  friend = open_as_friend("square_s.0")
  expect colors_at(friend, ".goal-card svg > g", [(1.0, -0.5), (-7.0, 0.5), (7.0, 7.5)]) == ".rr"
  friend.click("Hint")
  expect friend.is_visible("Par 1") and advice(friend) == "Fold down."
}

test "a friend's card that's matched under par without a removal is shared as that folding" {
  expect challenge(open_sheet(par_three, "s.0")) == "square_s.0"
}

test "a friend's card that's matched over par is shared as that card" {
  set_time_limit(60s)
  tab = open_tab("/?card=square_s.0")
  fold_with_a_detour(tab)
  tab.click("Open the sheet")
  expect challenge(tab) == "square_s.0"
}

const no_fold_needed = "This picture needs no fold, so there’s no link to copy."

test "a sheet that's folded and opened again is no challenge, until it has another fold" {
  set_time_limit(60s)
  tab = open_tab("/?card=square")
  tab.set_clipboard("a shopping list")
  fold(tab, (-7.8, 1.0), (7.8, 1.0))
  tab.click("Lift 1 layer")
  fold(tab, (7.8, 1.0), (-7.8, 1.0))
  if each(false, true) { tab.click("Turn over") }
  tab.click("Open the sheet")
  tab.click("Challenge a friend")
  expect tab.copied() == "a shopping list" and not tab.is_visible("The link to send")
  expect tab.is_visible(no_fold_needed)
  expect tab.count(css(".step")) == 2 and tab.is_enabled("Print a sheet to fold")

  tab.click("Back to the table")
  tab.click("Lift all layers")
  fold(tab, (1.0, -7.8), (1.0, 7.8))
  tab.click("Open the sheet")
  id = challenge(tab) else panic("no link was copied")
  friend = open_as_friend(id)
  expect friend.is_visible("Par 3") and not friend.is_visible("Folded")
}

test "a link to the open square isn't to any card, but the blank sheet's is" {
  not_a_card = "That link isn’t to any card, so here’s the first one."
  tab = open_tab("/?card={each("square_", "square_turn", "square_e.0_w.0.1.3.0.top", "diamond_")}")
  expect tab.texts(css(".goal-card h2")) == ["House"] and tab.is_visible(not_a_card)
  blank = open_tab("/?card=square")
  expect blank.texts(css(".goal-card h2")) == ["Blank square"] and not blank.is_visible(not_a_card)
}
