// A drag that has no room is refused, and one that has some is kept whole.
import random { Rng }
import shading { vec2 }
import test_tabs { BrowserTab, becomes_true, css, wait }
import ./helpers {
  drag, figure, fill_dish, founders, has_only_notice, is_said_to_be_changed, notices, open_lab,
  open_paused, pixel_of, point_at, use_by_keys, walk,
}
import ./lab/plane
import ./lab/tools { Tool }
import ./rules/lattice

with test_tabs

const no_room = "There's no bare agar there. Work ahead of the edge, or run again."

fn swipe(tab: BrowserTab, places: [(F64, F64)]) {
  for k, (x, y) in places.map(((x, y)) => pixel_of(tab, x, y)) {
    if k == 0 { tab.finger_down(css("#dish"), x, y) } else { tab.finger_move(css("#dish"), x, y) }
  }
}

test "a drag across a full dish is refused once, by mouse, finger or keys, and spoils no run" {
  set_time_limit(12m)
  tab = open_lab()
  fill_dish(tab)
  tab.click("Only Gold")
  for tool in ["Yeast", "Wall", "Gate", "Food", "Wipe"] {
    tab.click(tool)
    for way in ["mouse", "finger", "keys"] {
      match way {
        "mouse" => drag(tab, (-100, -80), (100, -80))
        "finger" => {
          swipe(tab, [(-100.0, -80.0), (0.0, -80.0), (100.0, -80.0)])
          tab.finger_up()
        }
        else => use_by_keys(tab, tool, [(-20.0, -10.0), (20.0, -10.0)])
      }

      expect (tool, way, has_only_notice(tab, no_room)) == (tool, way, true)
      wait(6s)
    }
  }

  expect not is_said_to_be_changed(tab)
  for button in ["1×", "Run again"] { tab.click(button) }
  counts = founders(tab).sorted()
  expect counts[4] - counts[0] <= 1 and figure(tab, "#food") == 185_690
  fill_dish(tab)
}

test "a swipe beside the dish doesn't stop starting over from taking the pipette's parts" {
  set_time_limit(12m)
  tab = open_lab()
  for button in ["Pause", "Only Gold", "Yeast"] { tab.click(button) }
  drag(tab, (-160, -150), (-150, -165))
  expect has_only_notice(tab, no_room)
  wait(6s)

  for button in ["Only Coral", "Start over with this mix"] { tab.click(button) }
  expect founders(tab) == [figure(tab, "#cells"), 0, 0, 0, 0] and 1300 < founders(tab)[0] < 1550
  expect notices(tab).is_empty()
}

test "a streak from the colony onto bare agar is all there in the next run" {
  set_time_limit(12m)
  tab = open_lab()
  expect becomes_true(9s, () => figure(tab, "#hour") == 26)
  for button in ["Pause", "Only Gold", "Yeast"] { tab.click(button) }
  before = founders(tab).sum()
  point_at(tab, 0, -40)
  tab.pointer_down()
  for y in 41..=140 { point_at(tab, 0, F64(-y)) }
  tab.pointer_up()
  expect notices(tab).is_empty() and 400 < founders(tab).sum() - before < 620

  tab.click("Run again")
  expect 960 < founders(tab)[1] - founders(tab)[0] < 1120
}

test "a pinch keeps what its first finger had already built, and nothing that had no room" {
  set_time_limit(12m)
  tab = open_lab(width: 390, height: 800)
  for button in ["Pause", "Food"] { tab.click(button) }
  for (y, has_room) in [(0.0, false), (130.0, true)] {
    swipe(tab, [(-20.0, y), (20.0, y)])
    tab.finger_down(css("#dish"), 60, 60, finger: 2)
    tab.finger_up()
    tab.finger_up(finger: 2)
    expect is_said_to_be_changed(tab) == has_room and notices(tab).is_empty()
  }
}

// ## Any drag

// At hour 18, "Pure luck" covers all that's within 35 cells each way of the center. The corner from
// (-130, -130) outward is glass.
type Zone = colony | glass

fn course_in(zone: Zone, edit luck: Rng) -> List<(F64, F64)> {
  (low, high) = if zone is :colony { (-7, 7) } else { (-33, -26) }
  var course = List<(F64, F64)>()
  length = luck.between(2, 4)
  while course.size < length {
    place = (F64(5 * luck.between(low, high)), F64(5 * luck.between(low, high)))
    if not course.has(place) { course.push(place) }
  }

  course
}

test "no drag without room leaves anything, whatever its tool, its course and its end" {
  set_time_limit(5m)
  tab = open_paused()
  zone = each(Zone.colony, Zone.glass)
  var luck = random.new(1), at = (0.0, 0.0)
  before = tab.texts(css(".figures, .shares"))
  for tool in Tool.all {
    for ending in ["let go", "another tool", "lost focus"] {
      course = course_in(zone, edit luck)
      tab.click(tool.label)
      tab.press_in(css("#dish"), "0")
      for k, place in course {
        walk(tab, at, place)
        at = place
        if k == 0 { tab.key_down("space") }
      }

      if ending == "another tool" { tab.press("1") }
      if ending == "lost focus" { tab.focus("Pure luck") }
      tab.key_up("space")
      expect (tool, course, tab.texts(css(".figures, .shares"))) == (tool, course, before)
      is_told = tool is not :trace and ending == "let go"
      expect if is_told { has_only_notice(tab, no_room) } else { notices(tab).is_empty() }
      wait(6s)
    }
  }

  // Starting over offers Undo just if something has been added.
  tab.click("Start over with this mix")
  expect not tab.is_visible("Undo")

  // Nor does any of them come along with the next one that's kept.
  tab.press_in(css("#dish"), "0")
  walk(tab, at, (0.0, 0.0))
  use_by_keys(tab, "Wall", [(60.0, 0.0), (70.0, 0.0)])
  tab.click("Start over with this mix")
  counts = founders(tab).sorted()
  expect tab.is_visible("Undo") and counts[4] - counts[0] <= 1 and figure(tab, "#food") == 185_690
}

// The arrows go across and then down.
fn sites_under(course: [(F64, F64)], radius: F32) -> Set<Int> {
  points = course.map(((x, y)) => vec2(F32(x), F32(y)))
  var covered = Set<Int>()
  for k in 1..points.size {
    corner = vec2(points[k].x, points[k - 1].y)
    for end in [points[k - 1], points[k]] {
      for site in plane.sites_along(end, corner, radius) {
        if lattice.is_inside(site) { covered.add(site) }
      }
    }
  }

  covered
}

test "a drag that has room at its start, in its middle or at its end is all in the next run" {
  set_time_limit(5m)
  tab = open_paused()
  turn = each(0..3)
  var luck = random.new(turn)
  var course = course_in(:colony, edit luck)
  course.insert([0, 1, course.size][turn], (125.0, 20.0))
  use_by_keys(tab, "Food", course)
  expect notices(tab).is_empty()

  // Rich food adds two units to a site, unless one of the drop's founders is there first.
  tab.click("Run again")
  covered = sites_under(course, Tool.food.radius).into_list()
  in_drop = covered.count(site => plane.position(site).length() <= 28)
  enriched = (figure(tab, "#food") - 185_690) / 2
  expect (enriched - (covered.size - in_drop / 2)).abs() <= 10 + in_drop / 15
}
