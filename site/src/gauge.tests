import test_tabs { css }
import ./player { open_draft }

with test_tabs

test "the gauge shows the layers under the pointer, and which would be lifted" {
  tab = open_draft("house", "e.0_w.-3.1.3.0.top")
  tab.click("Lift 2 layers")
  tab.point_at(css("#table"), 5.0, 0.5)
  expect tab.texts(css(".gauge p")) == ["3 layers here"]
  expect tab.count(css(".strip.white.lifted + .strip.red.lifted + .strip.white:not(.lifted)")) == 1
  tab.point_at(css("#table"), 7.0, 0.5)
  expect tab.texts(css(".gauge p")) == ["1 layer here"]
  tab.point_at(css("#table"), -4.0, 0.5)
  expect tab.count(css(".gauge")) == 0
}
