// Opening one of a trial's dishes, and going back.
import test_tabs { BrowserTab, becomes_true, css, role, wait }
import ./helpers {
  chart_outline, chart_tops, color_at, colors_around, dots, dye_of, figure, has_notice,
  has_only_notice, is_agar, is_wall, is_yeast, look, open_dish, open_lab, open_panels,
  open_with_trial, percents, pictures, point_at, run_short_trial, take_newest_undo,
  through_microscope, use_by_keys, wait_for_pictures,
}
import ./rules/strain { Dye }

with test_tabs

const refusal = "A trial's dish can't be changed."

// All that the panel says of the dish that's on show.
fn readings(tab: BrowserTab) -> List<Text> {
  chart = chart_outline(tab, :gold)
  tab.texts(css(".figures, .legend, #founders, #families, #pace, .touched, .story")) + [chart]
}

fn touch_two(tab: BrowserTab) {
  for place in [(85.0, 0.0), (85.0, 5.0)] { use_by_keys(tab, "Trace", [place]) }
}

test "a control opens while the trial runs, and the student's own dish waits as it was" {
  set_time_limit(12m)
  tab = open_panels()
  tab.click("Narrow gates")
  expect becomes_true(11s, () => figure(tab, "#hour") == 10)
  tab.click("Pause")
  use_by_keys(tab, "Trace", [(10.0, 0.0)])
  own = readings(tab)
  expect tab.count(css(".touched")) == 1

  tab.click("Run a trial")
  wait_for_pictures(tab, 2)
  open_dish(tab, "Control 1")
  expect tab.is_visible("Stop") and tab.count(css(".touched")) == 0
  expect percents(tab) == Dye.all.map(dye => dots(tab, dye.name, "controls")[0])

  // The chart has three counts an hour, and squeezes this long run into its whole width.
  tops = chart_tops(tab, :coral)
  expect tops.first() == (0.0, 0.0) and tops.last() == (100.0, 0.0)
  expect (tops.size - 1) / 3 == figure(tab, "#hour") > 55

  touch_two(tab)
  control = readings(tab)
  expect tab.has_text(css(".story"), "most recent common ancestor")
  use_by_keys(tab, "Wall", [(0.0, 5.0)])
  expect has_notice(tab, refusal) and readings(tab) == control

  open_dish(tab, "Dish 1")
  expect percents(tab) == Dye.all.map(dye => dots(tab, dye.name, "dishes")[0])
  open_dish(tab, "Control 1")
  touch_two(tab)
  expect readings(tab) == control

  // Choosing the one that's open doesn't let go of its cells.
  open_dish(tab, "Control 1")
  expect readings(tab) == control

  tab.click("Back to my dish")
  expect readings(tab) == own and tab.count(css("#opened")) == 0

  open_dish(tab, "Dish 1")
  tab.click("Run again")
  expect tab.texts(css(".run > small")) == ["10 h"] and figure(tab, "#hour") == 0
  expect tab.count(css("#opened, .touched, .outdated")) == 0 and pictures(tab, ".tray") > 2
}

test "a dish that's playing waits too, at its own zoom, and no tool builds on either" {
  set_time_limit(12m)
  tab = open_with_trial(1)
  for button in ["Stop", "Zoom in"] { tab.click(button) }
  own = readings(tab)
  open_dish(tab, "Dish 1")
  expect tab.is_disabled("Zoom out")

  tab.click("Play")
  opened = readings(tab)
  for tool in ["Yeast", "Wall", "Gate", "Food", "Wipe"] {
    for count in [1, 2] {
      use_by_keys(tab, tool, [(0.0, 0.0), (20.0, 0.0)][..count])
      expect has_only_notice(tab, refusal)
      wait(6s)
    }
  }

  expect readings(tab) == opened
  tab.click("Back to my dish")
  expect readings(tab) == own and tab.is_enabled("Zoom out") and tab.count(css(".outdated")) == 0
  wait(2s)
  expect figure(tab, "#hour") > 18
}

test "only the last choice opens, and none does once the student has gone back" {
  set_time_limit(5m)
  tab = open_with_trial(2)
  own = readings(tab)
  for button in ["Stop", "Dish 1"] { tab.click(button) }
  expect tab.texts(css("#opened p")) == ["Opening Dish 1…"]
  tab.click("Back to my dish")
  wait(1s)
  expect readings(tab) == own and tab.count(css("#opened")) == 0

  tab.click("Dish 1")
  wait(5ms)
  open_dish(tab, "Control 1")
  expect percents(tab) == Dye.all.map(dye => dots(tab, dye.name, "controls")[0])
}

test "whatever clears the trial goes back first, and Undo has the student's own dish" {
  set_time_limit(12m)
  tab = open_with_trial(1)
  tab.click("Stop")
  own = readings(tab)
  for button in ["Start over with this mix", "Obstacles", "Run a trial"] {
    open_dish(tab, "Dish 1")
    tab.click(button)
    expect tab.count(css("#opened")) == 0 and figure(tab, "#cells") < 92_845
    take_newest_undo(tab)
    expect readings(tab) == own and tab.count(css(".run")) == 0
  }
}

test "the keys open a picture, find it again in its tray, and go back" {
  set_time_limit(5m)
  tab = open_with_trial(2)
  for key in ["tab", "enter", "tab", "tab"] { tab.press(key) }
  expect tab.is_focused("Dish 1")
  tab.press("enter")
  wait(15ms)
  expect tab.is_focused(role(:region, "Dish 1")) and tab.bounding_box(css("#dish")).y == 0.0

  tab.press_in("Show the trial", "enter")
  expect tab.is_focused(css("#trial [aria-current=true]"))
  for key in ["space", "tab", "enter"] { tab.press(key) }
  expect tab.is_focused(css("#dish")) and figure(tab, "#hour") == 18
}

test "an opened dish is drawn like its small picture, with its microscope and its surviving lines" {
  set_time_limit(12m)
  tab = open_lab(height: 840)
  for button in ["Pause", "Narrow gates", "None"] { tab.click(button) }
  run_short_trial(tab, finished: 2)
  small = css(".of-controls canvas")
  scale = tab.bounding_box(small).width / 320.0
  places = [(85.0, 0.0), (-85.0, 0.0), (0.0, 135.0), (-115.0, -70.0), (115.0, -70.0)]
  dyes =
    places.map(((x, y)) => dye_of(tab.color_at(small, (x + 160.0) * scale, (y + 160.0) * scale)))

  open_dish(tab, "Control 1")
  point_at(tab, 85, 0)
  look(tab)

  // One of the places may be on a border between colors.
  expect List
      .filled_by(5, k => dye_of(color_at(tab, places[k].0, places[k].1)) == dyes[k])
      .count(is_same => is_same)
    >= 4
  expect dyes.all(dye => dye is not none) and through_microscope(tab).count(is_yeast) > 12

  // Only the few lines that got through the outer gates cross between the rings of wall.
  expect colors_around(tab, 85).count(is_yeast) > 20
  tab.click("Show all surviving lines")
  look(tab)
  expect colors_around(tab, 85).count(is_yeast) < 6

  for button in ["Show all surviving lines", "Back to my dish"] { tab.click(button) }
  look(tab)
  expect places.all(((x, y)) => is_agar(color_at(tab, x, y))) and is_wall(color_at(tab, 0, 58))
}
