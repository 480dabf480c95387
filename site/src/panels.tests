// These tests read the page's words and figures, which need no GPU.
import test_tabs { BrowserTab, becomes_true, css, role, wait }
import ./helpers {
  build_pen, figure, open_empty_dish, open_panels, open_paused, percents, use_by_keys,
}

with test_tabs

test "the food falls by one for each new cell" {
  set_time_limit(5m)
  tab = open_panels()
  (hour, cells, food) = (figure(tab, "#hour"), figure(tab, "#cells"), figure(tab, "#food"))
  wait(10500ms)
  expect figure(tab, "#hour") == hour + 10 and figure(tab, "#cells") > cells + 5000
  expect figure(tab, "#cells") + figure(tab, "#food") == cells + food
}

test "the legend has each color's share" {
  set_time_limit(5m)
  tab = open_panels()
  expect 98 <= percents(tab).sum() <= 102
  tab.click("One cell")
  expect tab.texts(css(".legend li")) == ["Coral 0%", "Gold 0%", "Mint 0%", "Sky 100%", "Violet 0%"]
  expect tab.texts(css("#families")) == ["Of 1 founder, 1 still has family at the edge."]
  expect tab.texts(css("#pace")) == ["The edge's mean growth rate is 100%."]
}

test "an empty dish says so, and its clock waits" {
  set_time_limit(5m)
  tab = open_panels()
  tab.click("Empty dish")
  wait(3s)
  expect tab.texts(css("#families")) == ["There's no yeast in the dish yet."]
  expect figure(tab, "#hour") == 0 and figure(tab, "#cells") == 0
}

test "the dish can be paused and sped up" {
  set_time_limit(5m)
  tab = open_paused()
  (hour, cells) = (figure(tab, "#hour"), figure(tab, "#cells"))
  wait(2s)
  expect figure(tab, "#cells") == cells
  tab.click("4×")
  tab.click("Play")
  wait(2100ms)
  expect figure(tab, "#hour") == hour + 8
}

test "starting over uses the pipette's parts and rates" {
  set_time_limit(5m)
  tab = open_panels()
  tab.click("Only Mint")
  tab.type("Mint growth rate", "120")
  tab.click("Start over with this mix")
  expect percents(tab) == [0, 0, 100, 0, 0]
  expect tab.texts(css("#pace")) == ["The edge's mean growth rate is 120%."]

  tab.type("Coral parts", "20")
  tab.click("Start over with this mix")
  expect 62 <= percents(tab)[0] <= 71
}

test "mutations change the rate only when that's switched on" {
  set_time_limit(5m)
  tab = open_panels()
  tab.click("One cell")
  expect tab.is_checked("They can change the growth rate")
  expect tab.attribute("Common", "aria-pressed") == "true"
  tab.click("They can change the growth rate")
  tab.click("4×")
  unchanged = "The edge's mean growth rate is 100%."
  expect not becomes_true(10s, () => not tab.is_visible(unchanged))

  tab.click("They can change the growth rate")
  tab.click("Run again")
  expect becomes_true(15s, () => not tab.is_visible(unchanged))
}

test "running again keeps the last result, and has different luck" {
  set_time_limit(5m)
  tab = open_panels()
  tab.click("Obstacles")
  wait(12100ms)
  first = tab.texts(css(".legend li"))
  tab.click("Run again")
  expect figure(tab, "#hour") == 0
  expect tab.attribute(css(".run"), "aria-label") == first.join(", ")

  wait(12100ms)
  expect tab.texts(css(".legend li")) != first
  tab.click("Run again")
  expect tab.count(css(".run")) == 2
  tab.click("Pure luck")
  expect tab.count(css(".run")) == 0
}

test "a run at hour 0 isn't kept, and the earlier runs outlast a change" {
  set_time_limit(5m)
  tab = open_paused()
  tab.click("Run again")
  expect tab.texts(css(".run > small")) == ["18 h"]
  use_by_keys(tab, "Wall", [(100.0, 0.0)])
  for button in ["Common", "Run again"] { tab.click(button) }
  expect tab.texts(css(".run > small")) == ["18 h"]

  tab.click("Play")
  expect becomes_true(4s, () => figure(tab, "#hour") == 3)
  tab.click("Run again")
  expect tab.texts(css(".run > small")) == ["3 h", "18 h"]
}

test "a full pen has shares, families and a rate, and its result is kept" {
  set_time_limit(5m)
  tab = open_panels()
  build_pen(tab)
  wait(20s)
  expect 98 <= percents(tab).sum() <= 102 and figure(tab, "#cells") > 1000
  expect not tab.has_text(css("#families"), " 0 still")
  expect tab.texts(css("#pace")) == ["The edge's mean growth rate is 100%."]
  shares = tab.texts(css(".legend li")).join(", ")
  tab.click("Run again")
  expect tab.attribute(css(".run"), "aria-label") == shares
  expect not tab.has_text(css(".run"), "Walled in")
}

test "founders that were buried in a pillar have no winner among the earlier runs" {
  set_time_limit(5m)
  tab = open_empty_dish()
  tab.click("Yeast")
  tab.press_in(css("#dish"), "0")
  for key in ["space", "3", "space", "p"] { tab.press(key) }
  wait(3s)
  expect percents(tab) == [0, 0, 0, 0, 0] and figure(tab, "#cells") > 50
  tab.click("Run again")
  expect tab.attribute(css(".run"), "aria-label") == "Coral 0%, Gold 0%, Mint 0%, Sky 0%, Violet 0%"
  expect tab.has_text(css(".run"), "Walled in")
}

test "whenever a run is stopped, its result is the hour and the shares that were showing" {
  set_time_limit(5m)
  tab = open_panels()
  build_pen(tab)
  tab.click("4×")

  // These go from the first births to well after the last.
  for quarters in 1..=16 {
    wait(250ms * quarters)
    showing = (tab.texts(css(".legend li")).join(", "), "{figure(tab, "#hour")} h")
    tab.click("Run again")
    kept = tab.attribute(css(".run:first-of-type"), "aria-label") else "none"
    expect (kept, tab.texts(css(".run > small"))[0]) == showing
  }
}

test "left alone, the page shows the survivors and moves on" {
  set_time_limit(5m)
  tab = open_panels()
  expect figure(tab, "#hour") == 18
  expect becomes_true(60s, () => tab.is_checked("Show all surviving lines"))
  expect figure(tab, "#cells") == 92_845
  wait(8s)
  expect tab.has_text(role(:tabpanel), "Gold starts rare")
  expect not tab.is_checked("Show all surviving lines")
}

test "a new dish isn't left dark by a tour that was interrupted, but is by the person's own choice" {
  set_time_limit(5m)
  tab = open_panels()
  expect becomes_true(60s, () => tab.is_checked("Show all surviving lines"))
  button = each("Narrow gates", "Run again")
  tab.click(button)
  expect not tab.is_checked("Show all surviving lines")

  tab.click("Show all surviving lines")
  tab.click(button)
  expect tab.is_checked("Show all surviving lines")
}

test "once it's been touched, a full dish stays, and its clock stops" {
  set_time_limit(5m)
  tab = open_panels()
  tab.click("4×")
  wait(15s)
  hour = figure(tab, "#hour")
  wait(15s)
  expect figure(tab, "#cells") == 92_845 and figure(tab, "#hour") == hour
}

test "keys pick a tool, pause and run again" {
  set_time_limit(5m)
  tab = open_panels()
  for key in ["3", "p", "r"] { tab.press(key) }
  wait(2s)
  expect tab.attribute("Wall", "aria-pressed") == "true"
  expect figure(tab, "#hour") == 0 and tab.count(css(".run")) == 1
}

test "a key that's held down acts once" {
  set_time_limit(5m)
  tab = open_panels()
  for key in ["r", "p"] {
    tab.key_down(key)
    for _ in 0..3 {
      wait(500ms)
      tab.key_repeat(key)
    }

    tab.key_up(key)
  }

  expect tab.count(css(".run")) == 1 and tab.is_visible("Play")
}

test "no run of clicks makes the page panic" {
  set_time_limit(5m)
  expect open_panels().run_random_steps(40) succeeds
}
