import test_tabs { css, open_tab, role }
import ./player { colors_at, fold }

with test_tabs

test "a design of one's own becomes a friend's card, which the friend can solve" {
  tab = open_tab("/")
  tab.click(role(:link, "Blank square"))
  expect not tab.is_visible("Hint") and tab.texts(css(".figures dt")) == ["Folds"]
  fold(tab, (-7.8, 1.0), (0.0, 1.0))
  tab.click("Turn over")
  tab.click("Turn over")
  tab.click("Open the sheet")
  tab.click("Challenge a friend")
  (_, some(query)) = (tab.copied() else "").cut('?') else panic("no link was copied")
  expect query == "card=square_e.-2"

  friend = open_tab("/?{query}", browser: "friend")
  expect friend.is_visible("A friend’s card") and friend.is_visible("Par 1")
  expect friend.is_visible("Hint") and friend.is_disabled("Undo")
  expect colors_at(friend, ".goal-card svg > g", [(-5.0, 0.5), (-1.0, 0.5), (1.0, 0.5)]) == ".rw"
  fold(friend, (1.0, 7.8), (1.0, 0.0))
  expect friend.is_visible("Folded") and friend.is_visible("0 of 12 folded")
}

test "a solved card is shared as itself" {
  tab = player.open_draft("house", "sw.-4_se.-4")
  tab.click("Open the sheet")
  tab.click("Challenge a friend")
  expect (tab.copied() else "").ends_with("/?card=house")
}

test "a link whose folds break the rules isn't dealt" {
  tab = open_tab("/?card=square_e.0_e.1.1.0.0.top")
  expect tab.texts(css(".goal-card h2")) == ["House"]
}

test "a card that came from a link with a plus sign in it can be passed on" {
  tab = open_tab("/?card=square_e.%2B1")
  fold(tab, (-1.0, 1.0), (5.0, 1.0))
  tab.click("Open the sheet")
  tab.click("Challenge a friend")
  (_, some(query)) = (tab.copied() else "").cut('?') else panic("no link was copied")
  expect open_tab("/?{query}", browser: "friend").is_visible("A friend’s card")
}
