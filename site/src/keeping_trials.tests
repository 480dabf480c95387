// A trial is the student's work.
import test_tabs { BrowserTab, css, role, wait }
import ./helpers {
  dots, figure, notices, open_panels, open_with_trial, pictures, take_newest_undo, use_by_keys,
  wait_for_pictures,
}

with test_tabs

const outdated = "This trial is of the dish as it was, before your changes."

fn findings(tab: BrowserTab) -> List<Int> {
  ["coral", "gold", "mint"].flat_map(dye => dots(tab, dye, "dishes") + dots(tab, dye, "controls"))
}

fn progress(tab: BrowserTab) -> Text { tab.texts(css(".trial-buttons .progress small"))[0] }

test "a trial goes on while it's put away, and outlasts running again" {
  set_time_limit(5m)
  tab = open_with_trial(2)
  tab.press_in("Put away", "enter")
  expect tab.count(css("#trial")) == 0 and tab.is_focused("Show the trial")
  expect tab.bounding_box(css("#dish")).y == 0.0

  tab.press("r")
  wait(30ms)
  expect progress(tab) == "Growing: 3 dishes and 2 controls so far."
  tab.press("enter")
  expect pictures(tab, ".tray") == 5 and tab.is_focused(css("#trial"))
  expect tab.bounding_box(css("#trial")).y.abs() < 1.0
  expect tab.count(css(".run")) == 1 and not tab.is_visible(outdated)
}

test "a trial is of the dish as it was after building or other mutations, but not another mix" {
  set_time_limit(5m)
  tab = open_with_trial(1)
  for button in ["Stop", "Only Gold"] { tab.click(button) }
  expect not tab.is_visible(outdated)
  for (change, back) in [
    ("Common", "Rare"),
    ("They can change the growth rate", "They can change the growth rate"),
  ] {
    tab.click(change)
    expect tab.has_text(css("#trial header"), outdated)
    tab.click(back)
    expect not tab.is_visible(outdated)
  }

  use_by_keys(tab, "Wall", [(100.0, 0.0)])
  expect tab.has_text(css("#trial header"), outdated)
  expect tab.texts(role(:status)).has("The trial is stopped. {outdated}")
}

test "choosing an experiment clears a running trial, and Undo brings it back stopped" {
  set_time_limit(5m)
  tab = open_with_trial(7)
  tab.click("Stop")
  use_by_keys(tab, "Wall", [(100.0, 0.0)])
  tab.click("Run a trial")
  wait_for_pictures(tab, 3)
  (second, cells) = (findings(tab), figure(tab, "#cells"))
  expect not tab.is_visible(outdated)

  tab.click("Obstacles")
  wait(2s)
  expect tab.count(css("#trial, .progress")) == 0 and tab.count(role(:button, "Undo")) == 2

  take_newest_undo(tab)
  wait(2s)
  expect progress(tab) == "Stopped after 2 dishes and 1 control." and findings(tab) == second

  // It was of the dish with the pillar, so that's back too.
  expect figure(tab, "#cells") == cells and not tab.is_visible(outdated)
}

test "starting over or choosing the same experiment offers Undo for a trial alone" {
  set_time_limit(5m)
  tab = open_with_trial(2)
  before = findings(tab)
  for button in ["Start over with this mix", "Pure luck"] {
    tab.click(button)
    wait(1s)
    expect tab.count(css("#trial")) == 0
    tab.click("Undo")
    wait(1s)
    expect findings(tab) == before and notices(tab).is_empty()
  }
}

test "undoing another trial brings back the first, leaves the dish, and can itself be undone" {
  set_time_limit(5m)
  tab = open_with_trial(2)
  first = findings(tab)
  tab.click("Run a trial")
  wait_for_pictures(tab, 3)
  second = findings(tab)
  tab.click("Run again")

  tab.click("Undo")
  wait(1s)
  expect findings(tab) == first and progress(tab) == "Stopped after 1 dish and 1 control."
  expect figure(tab, "#hour") == 0 and tab.count(css(".run")) == 1
  tab.click("Undo")
  wait(1s)
  expect findings(tab) == second
}

test "undoing a start over doesn't lose a trial that was run since" {
  set_time_limit(5m)
  tab = open_panels()
  for button in ["Pause", "Run again", "Start over with this mix", "Run a trial"] {
    tab.click(button)
  }

  wait_for_pictures(tab, 2)
  before = findings(tab)
  tab.click("Undo")
  expect tab.count(css("#trial")) == 0 and tab.count(css(".run")) == 1
  tab.click("Undo")
  expect findings(tab) == before
}

test "the browser asks before a reload would lose a trial" {
  set_time_limit(5m)
  tab = open_with_trial(1)
  tab.click("Put away")
  tab.reload()
  expect tab.browser_messages() == ["Leave site?"]
}
