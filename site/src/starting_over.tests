// Trying a hand-built dish with another mix.
import test_tabs { BrowserTab, css, role, wait }
import ./helpers {
  color_at, empty_the_pipette, figure, founders, has_notice, is_wall, look, notices,
  open_empty_dish, open_lab, open_panels, open_paused, percents, take_newest_undo, touch,
  use_by_keys,
}

with test_tabs

const kept_colors = "each kept its own colors"

// The names of the strains that are found at two places, by touching a cell at each.
fn strains_at(tab: BrowserTab, left: F64, right: F64) -> List<Text> {
  tab.click("Trace")
  tab.press_in(css("#dish"), "escape")
  for x in [left, right] { touch(tab, x, 0) }
  tab.texts(css(".touched"))
}

test "a hand-built dish takes the mix, or only its rates once the dabs differ" {
  set_time_limit(12m)
  tab = open_lab()
  for button in ["Empty dish", "Yeast"] { tab.click(button) }
  touch(tab, -60, 0)
  tab.click("Wall")
  touch(tab, 0, -60)
  wait(2s)
  for button in ["Pause", "Only Gold"] { tab.click(button) }
  tab.type("Gold growth rate", "130")
  tab.click("Start over with this mix")
  look(tab)
  expect figure(tab, "#hour") == 0 and is_wall(color_at(tab, 0, -60))
  expect percents(tab) == [0, 100, 0, 0, 0] and not has_notice(tab, kept_colors)
  expect tab.texts(css("#pace")) == ["The edge's mean growth rate is 130%."]

  for button in ["Only Coral", "Yeast"] { tab.click(button) }
  touch(tab, 60, 0)
  tab.type("Gold growth rate", "90")
  cells = figure(tab, "#cells")
  tab.click("Start over with this mix")
  expect has_notice(tab, kept_colors)
  for _ in 0..2 {
    expect strains_at(tab, -60, 60)
      == ["A Gold, 10% slower, dabbed in hour 0", "B Coral, dabbed in hour 0"]
    tab.click("Run again")
  }

  // Both offers of Undo are still showing.
  expect tab.count(role(:button, "Undo")) == 2
  take_newest_undo(tab)
  expect figure(tab, "#cells") == cells
  for _ in 0..2 {
    expect strains_at(tab, -60, 60)
      == ["A Gold, 30% faster, dabbed in hour 0", "B Coral, dabbed in hour 0"]
    tab.click("Run again")
  }
}

test "10 parts of Gold alone aren't the same parts as 20" {
  set_time_limit(5m)
  tab = open_empty_dish()
  tab.click("Only Gold")
  for (parts, x) in [("10", -60.0), ("20", 60.0)] {
    tab.type("Gold parts", parts)
    use_by_keys(tab, "Yeast", [(x, 0.0)])
  }

  for button in ["Only Coral", "Start over with this mix"] { tab.click(button) }
  expect has_notice(tab, "The drops had different parts")
  expect founders(tab) == [0, figure(tab, "#cells"), 0, 0, 0] and founders(tab)[1] > 160
}

test "a drop that takes the parts of an empty pipette keeps its place for the next mix" {
  set_time_limit(5m)
  tab = open_paused()
  empty_the_pipette(tab)
  tab.click("Start over with this mix")
  expect figure(tab, "#cells") == 0 and tab.count(css("#founders")) == 0
  expect tab.is_visible("There's no yeast in the dish yet.") and notices(tab).is_empty()

  for button in ["Only Coral", "Start over with this mix"] { tab.click(button) }
  expect founders(tab) == [figure(tab, "#cells"), 0, 0, 0, 0] and 1300 < founders(tab)[0] < 1550
  expect notices(tab).is_empty()
}

test "starting over keeps food and wipes, and clears the results" {
  set_time_limit(5m)
  tab = open_panels()
  tab.click("Empty dish")
  plain = figure(tab, "#food")
  tab.press_in(css("#dish"), "0")
  for key in ["5", "space", "right", "6", "space", "2", "space"] { tab.press(key) }
  with_food = figure(tab, "#food")
  wait(2s)
  for button in ["Pause", "Run again", "Start over with this mix"] { tab.click(button) }
  expect figure(tab, "#food") == with_food > plain and figure(tab, "#cells") > 80
  expect tab.count(css(".run")) == 0 and tab.count(role(:button, "Undo")) == 1

  // What was kept is still the person's work.
  wait(31s)
  tab.click("Obstacles")
  tab.click("Undo")
  expect figure(tab, "#food") == with_food
}

test "undoing a start over can itself be undone, once something has been added" {
  set_time_limit(5m)
  tab = open_panels()
  tab.click("Empty dish")
  tab.press_in(css("#dish"), "0")
  for key in ["5", "space"] { tab.press(key) }
  for button in ["Start over with this mix", "Undo"] { tab.click(button) }
  expect tab.count(role(:button, "Undo")) == 0

  tab.click("Start over with this mix")
  tab.press_in(css("#dish"), "right")
  tab.press("space")
  with_more = figure(tab, "#food")
  tab.click("Undo")
  expect figure(tab, "#food") < with_more
  tab.click("Undo")
  expect figure(tab, "#food") == with_more
}

test "choosing the experiment that's showing clears everything, by a click or a key" {
  set_time_limit(5m)
  tab = open_panels()
  for button in ["Empty dish", "Only Sky", "Yeast"] { tab.click(button) }
  for key in ["0", "space"] { tab.press_in(css("#dish"), key) }
  wait(2s)
  for button in ["Pause", "Run again"] { tab.click(button) }
  cells = figure(tab, "#cells")

  way = each("click", "enter", "space")
  if way == "click" { tab.click("Empty dish") } else { tab.press_in("Empty dish", way) }
  expect figure(tab, "#cells") == 0
    and tab.count(css(".run")) == 0
    and tab.value("Gold parts") == "10"
  tab.click("Undo")
  expect figure(tab, "#cells") == cells > 80
}

test "choosing the experiment that's showing pours it again, but a click between two tabs doesn't" {
  set_time_limit(5m)
  tab = open_paused()
  tab.fire_event(css("[role=tablist]"), "click")
  expect figure(tab, "#hour") == 18
  tab.click("Pure luck")
  expect figure(tab, "#hour") == 0
}
