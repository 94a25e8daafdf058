import test_tabs { css, open_tab }
import ./helpers/player { fold, open_draft, settle }

with test_tabs

test "the gauge shows the layers under the pointer, and which would be lifted" {
  tab = open_draft("house", "e.0_w.-3.1.3.0.top")
  tab.click("Lift 2 layers")
  tab.point_at(css("#table"), 5.0, 0.5)
  expect tab.texts(css(".gauge p")) == ["3 layers here"]
  expect tab.count(css(".strip.white.lifted + .strip.red.lifted + .strip.white:not(.lifted)")) == 1
  tab.point_at(css("#table"), 7.0, 0.5)
  expect tab.texts(css(".gauge p")) == ["1 layer here"]
  tab.point_at(css("#table"), -4.0, 0.5)
  expect tab.count(css(".gauge")) == 0
}

test "a thick packet is counted in full, but only ten of its layers are drawn" {
  set_time_limit(60s)
  tab = open_tab("/?card=square")
  for left in [-7.8, 0.2, 4.2] { fold(tab, (left, 1.0), (7.8, 1.0)) }
  for top in [-7.8, 0.2] { fold(tab, (7.0, top), (7.0, 7.8)) }
  settle()
  tab.point_at(css("#table"), 7.0, 6.5)
  expect tab.count(css(".strip.lifted")) == 10
  tab.click("Lift 3 layers")
  tab.point_at(css("#table"), 7.0, 6.5)
  expect tab.texts(css(".gauge p")) == ["32 layers here"]
  expect tab.count(css(".strip")) == 10 and tab.count(css(".strip.lifted")) == 3
}
