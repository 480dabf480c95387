// Which notice a tool gets when it's refused, and when that's said.
import test_tabs { css, wait }
import ./helpers {
  empty_the_pipette, figure, is_said_to_be_changed, notices, open_dish, open_paused,
  run_short_trial, use_by_keys,
}

with test_tabs

const in_trial_dish = "A trial's dish can't be changed. Go back to your own dish to build."
const empty_pipette = "The pipette is empty. Give a color some parts."
const no_room = "There's no bare agar there. Work ahead of the edge, or run again."

test "an empty pipette is named before a lack of room, and a trial's dish before either" {
  set_time_limit(5m)
  tab = open_paused()
  empty_the_pipette(tab)
  use_by_keys(tab, "Yeast", [(0.0, 0.0)])
  expect notices(tab) == [empty_pipette]

  run_short_trial(tab, finished: 2)
  open_dish(tab, "Dish 1")
  use_by_keys(tab, "Yeast", [(0.0, 0.0)])
  expect notices(tab) == [in_trial_dish, empty_pipette]
}

test "a drag is told of an empty pipette as it sets off, and of no room when it's let go" {
  set_time_limit(5m)
  tab = open_paused()
  is_empty = each(false, true)
  if is_empty { empty_the_pipette(tab) }
  tab.click("Yeast")
  tab.press_in(css("#dish"), "0")
  tab.key_down("space")
  expect notices(tab).is_empty()
  for _ in 0..2 {
    tab.press("right")
    expect if is_empty { notices(tab) == [empty_pipette] } else { notices(tab).is_empty() }
  }

  tab.key_up("space")
  expect notices(tab) == [if is_empty { empty_pipette } else { no_room }]
}

test "a gate's room is that between its ends, and a brush's is wherever it went" {
  set_time_limit(5m)
  tab = open_paused()
  food = figure(tab, "#food")
  detour = [(-20.0, 0.0), (0.0, 130.0), (20.0, 0.0)]
  use_by_keys(tab, "Gate", detour)
  expect notices(tab) == [no_room] and not is_said_to_be_changed(tab)
  wait(6s)

  use_by_keys(tab, "Food", detour)
  expect notices(tab).is_empty() and figure(tab, "#food") > food and is_said_to_be_changed(tab)
}
