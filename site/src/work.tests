// What a person has made is never lost without a way back.
import test_tabs { BrowserTab, css, role, wait }
import ./helpers { figure, open_panels }

with test_tabs

fn dab(tab: BrowserTab, tool: Str) {
  tab.click(tool)
  tab.press_in(css("#dish"), "right")
  tab.press("space")
}

test "a dish that was built by hand can be brought back after starting over" {
  set_time_limit(5m)
  tab = open_panels()
  tab.click("Empty dish")
  dab(tab, "Yeast")
  wait(3s)
  tab.click("Pause")
  cells = figure(tab, "#cells")
  tab.click("Start over with this mix")
  expect cells > 200 and figure(tab, "#cells") == 0
  tab.click("Undo")
  expect figure(tab, "#cells") == cells
}

test "the browser asks before a reload, once there's something to lose" {
  set_time_limit(5m)
  tab = open_panels()
  tab.click("Empty dish")
  tab.reload()
  expect tab.browser_messages().is_empty()
  tab.click("Empty dish")
  dab(tab, "Wall")
  tab.reload()
  expect tab.browser_messages() == ["Leave site?"]
}

test "a class that does ten runs keeps ten results" {
  set_time_limit(5m)
  tab = open_panels()
  for _ in 0..10 {
    wait(1s)
    tab.click("Run again")
  }

  expect tab.count(css(".run")) == 10
}

// A screen reader or a spoken command may send a click with no press of a key or the pointer.
test "the tour doesn't replace a mix that was made by clicks alone" {
  set_time_limit(5m)
  tab = open_panels()
  for button in ["4×", "Only Mint"] { tab.fire_event(button, "click") }
  wait(25s)
  expect tab.has_text(role(:tabpanel), "All five colors") and tab.value("Gold parts") == "0"
}
