// A drag that has no room is refused, and one that has some is kept whole.
import test_tabs { BrowserTab, becomes_true, css, wait }
import ./helpers {
  drag, figure, fill_dish, founders, has_notice, open_lab, pixel_of, point_at, use_by_keys,
}

with test_tabs

const no_room = "There's no bare agar there. Work ahead of the edge, or run again."

fn was_refused_once(tab: BrowserTab) -> Bool {
  tab.count(css(".toast")) == 1 and has_notice(tab, no_room)
}

fn swipe(tab: BrowserTab, places: [(F64, F64)]) {
  for k, (x, y) in places.map(((x, y)) => pixel_of(tab, x, y)) {
    if k == 0 { tab.finger_down(css("#dish"), x, y) } else { tab.finger_move(css("#dish"), x, y) }
  }
}

test "a drag across a full dish is refused once, by mouse, finger or keys, and spoils no run" {
  set_time_limit(12m)
  tab = open_lab()
  fill_dish(tab)
  tab.click("Only Gold")
  for tool in ["Yeast", "Wall", "Gate", "Food", "Wipe"] {
    tab.click(tool)
    for way in ["mouse", "finger", "keys"] {
      match way {
        "mouse" => drag(tab, (-100, -80), (100, -80))
        "finger" => {
          swipe(tab, [(-100.0, -80.0), (0.0, -80.0), (100.0, -80.0)])
          tab.finger_up()
        }
        else => use_by_keys(tab, tool, [(-20.0, -10.0), (20.0, -10.0)])
      }

      expect (tool, way, was_refused_once(tab)) == (tool, way, true)
      wait(6s)
    }
  }

  for button in ["1×", "Run again"] { tab.click(button) }
  counts = founders(tab).sorted()
  expect counts[4] - counts[0] <= 1 and figure(tab, "#food") == 185_690
  fill_dish(tab)
}

test "a swipe beside the dish doesn't stop starting over from taking the pipette's parts" {
  set_time_limit(12m)
  tab = open_lab()
  for button in ["Pause", "Only Gold", "Yeast"] { tab.click(button) }
  drag(tab, (-160, -150), (-150, -165))
  expect was_refused_once(tab)
  wait(6s)

  for button in ["Only Coral", "Start over with this mix"] { tab.click(button) }
  expect founders(tab) == [figure(tab, "#cells"), 0, 0, 0, 0] and 1300 < founders(tab)[0] < 1550
  expect tab.count(css(".toast")) == 0
}

test "a streak from the colony onto bare agar is all there in the next run" {
  set_time_limit(12m)
  tab = open_lab()
  expect becomes_true(9s, () => figure(tab, "#hour") == 26)
  for button in ["Pause", "Only Gold", "Yeast"] { tab.click(button) }
  before = founders(tab).sum()
  point_at(tab, 0, -40)
  tab.pointer_down()
  for y in 41..=140 { point_at(tab, 0, F64(-y)) }
  tab.pointer_up()
  expect tab.count(css(".toast")) == 0 and 400 < founders(tab).sum() - before < 620

  tab.click("Run again")
  expect 960 < founders(tab)[1] - founders(tab)[0] < 1120
}
