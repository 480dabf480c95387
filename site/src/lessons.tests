// An experiment's lesson is never shown for a changed dish without saying so.
import test_tabs { BrowserTab, css, role, wait }
import ./helpers { is_said_to_be_changed, open_panels, use_by_keys, wait_for_pictures }

with test_tabs

fn heading(tab: BrowserTab) -> Text { tab.texts(css("#trial h2"))[0] }

fn run_short_trial(tab: BrowserTab) {
  tab.click("Run a trial")
  wait_for_pictures(tab, 1)
  tab.click("Stop")
}

fn start_over_with_gold_at(tab: BrowserTab, rate: Str) {
  tab.type("Gold growth rate", rate)
  tab.click("Start over with this mix")
}

test "a faster Gold is a change once it's in the dish, and its trial says so" {
  set_time_limit(5m)
  tab = open_panels()
  tab.click("Pause")
  tab.type("Gold growth rate", "130")
  expect not is_said_to_be_changed(tab)
  tab.click("Start over with this mix")
  expect is_said_to_be_changed(tab)
  run_short_trial(tab)
  expect heading(tab) == "A trial of “Pure luck”, with your changes"

  start_over_with_gold_at(tab, "100")
  expect not is_said_to_be_changed(tab) and tab.count(css("#trial")) == 0
  tab.click("Undo")
  expect is_said_to_be_changed(tab) and heading(tab) == "A trial of “Pure luck”, with your changes"
}

test "other mutations or a pillar are changes, but an earlier trial keeps its heading" {
  set_time_limit(5m)
  tab = open_panels()
  for button in ["Pause", "Narrow gates"] { tab.click(button) }
  run_short_trial(tab)
  tab.click("Common")
  expect is_said_to_be_changed(tab) and heading(tab) == "A trial of “Narrow gates”"
  tab.click("Rare")
  expect not is_said_to_be_changed(tab)

  use_by_keys(tab, "Wall", [(80.0, 0.0)])
  expect is_said_to_be_changed(tab)
  tab.click("Run again")
  expect is_said_to_be_changed(tab) and heading(tab) == "A trial of “Narrow gates”"
}

test "an empty dish has no lesson to spoil" {
  set_time_limit(5m)
  tab = open_panels()
  for button in ["Pause", "Empty dish", "Common"] { tab.click(button) }
  use_by_keys(tab, "Yeast", [(0.0, 0.0)])
  run_short_trial(tab)
  expect not is_said_to_be_changed(tab) and heading(tab) == "A trial of “Empty dish”"
}

test "on a phone, the line fits right under the lesson" {
  set_time_limit(5m)
  tab = open_panels()
  tab.resize(320, 640)
  for button in ["Pause", "Common"] { tab.click(button) }
  expect is_said_to_be_changed(tab)
  (lesson, line) = (tab.bounding_box(role(:tabpanel)), tab.bounding_box(css(".changed")))
  expect 0.0 <= line.y - (lesson.y + lesson.height) < 20.0
  expect line.x >= 0.0 and line.x + line.width <= 320.0
  expect not tab.overflows_horizontally(css(".changed"))
  expect not tab.overflows_horizontally(css("html"))
}
