// Whatever a mouse can do or find out, a keyboard can too.
import test_tabs { css }
import ./helpers { open_panels }

with test_tabs

test "the keys alone can touch two cells, and find where their lines meet" {
  set_time_limit(5m)
  tab = open_panels()
  tab.click("One cell")
  helpers.grow(tab, hours: 16)
  tab.press_in(css("#dish"), "right")
  for key in ["enter", "left", "left", "space"] { tab.press(key) }
  expect tab.count(css(".touched")) == 2
  expect tab.has_text(css(".story"), "most recent common ancestor")
}
