// These tests look at the picture that the GPU draws.
import math { tau }
import test_tabs { BrowserTab, css, open_tab, role, wait }
import ./helpers {
  brightness, color_at, colors_around, drag, dye_of, fill_dish, grow, has_notice, hue_of, is_agar,
  is_rich_food, is_wall, is_white, is_yeast, look, open_lab, place_of, point_at, through_microscope,
  touch,
}
import ./rules/strain { Dye }

with test_tabs

test "a drop of every color spreads over the agar, inside a glass rim" {
  set_time_limit(12m)
  tab = open_lab()
  tab.click("Run again")
  wait(2s)
  look(tab)
  in_drop = colors_around(tab, 15, count: 60).filter_map(dye_of)
  expect Dye.all.all(dye => in_drop.has(dye))
  expect colors_around(tab, 75, count: 12).all(is_agar)
  expect color_at(tab, -99, -132).b > 120 and color_at(tab, -160, -160).b < 25

  grow(tab, hours: 26)
  look(tab)
  expect colors_around(tab, 75, count: 12).all(is_yeast)
}

test "walls are drawn where they stand, and the colony only gets out by the gates" {
  set_time_limit(12m)
  tab = open_lab()
  tab.click("Narrow gates")
  expect tab.has_text(role(:tabpanel), "Whoever reaches a gate first")

  // A wall reflects the colony, so it's only gray until that arrives.
  look(tab)
  expect is_wall(color_at(tab, 0, 58))

  grow(tab, hours: 21)
  look(tab)
  expect is_wall(color_at(tab, 0, -108))
  expect is_agar(color_at(tab, 0, 66)) and not is_wall(color_at(tab, 0, 107.6))
  expect dye_of(color_at(tab, 0, 50)) is not none and dye_of(color_at(tab, 64, 0)) is not none
}

test "each tool leaves its mark where it's used" {
  set_time_limit(12m)
  tab = open_lab()
  tab.click("Empty dish")
  tab.click("Yeast")
  touch(tab, -90, 60)
  tab.click("Wall")
  touch(tab, 90, 60)
  drag(tab, (-100, -50), (100, -50))
  tab.click("Gate")
  drag(tab, (-40, 100), (80, 100))
  tab.click("Food")
  expect tab.texts(css(".hint")) == ["Paint rich food, on which cells divide twice as often."]
  drag(tab, (-60, -100), (60, -100))
  tab.click("Wipe")
  drag(tab, (30, -120), (30, -30))
  wait(2s)
  look(tab)
  expect is_yeast(color_at(tab, -90, 60)) and is_wall(color_at(tab, 95, 60))
  expect is_wall(color_at(tab, -30, -50)) and is_agar(color_at(tab, 30, -50))
  expect is_wall(color_at(tab, 0, 100)) and is_wall(color_at(tab, 70, 100))
  expect is_agar(color_at(tab, 20.5, 100))

  // A pixel of rich food may be a grain of sugar, so this tries several.
  expect [-50.0, -30.0, -10.0, 10.0].count(x => is_rich_food(color_at(tab, x, -100))) >= 2
  expect is_agar(color_at(tab, 30, -100))

  // They're all there in the next run too, and in the same order, so the wipe still cuts the wall.
  tab.click("Run again")
  wait(3s)
  look(tab)
  expect is_yeast(color_at(tab, -90, 60)) and is_wall(color_at(tab, 95, 60))
  expect is_wall(color_at(tab, -30, -50)) and is_agar(color_at(tab, 30, -50))
}

test "a ring shows what the tool will cover, and a tap on the colony is explained" {
  set_time_limit(12m)
  tab = open_lab()
  tab.click("Food")
  point_at(tab, 100, 0)
  look(tab)
  expect [108.5, 109.0, 109.5].any(x => is_white(color_at(tab, x, 0)))
  expect is_agar(color_at(tab, 100, 0))

  touch(tab, 0, 0)
  expect has_notice(tab, "There's no bare agar there.")
}

test "zooming in enlarges the dish, and a tool still lands under the pointer" {
  set_time_limit(12m)
  tab = open_lab()
  tab.click("Empty dish")
  tab.click("Wall")
  tab.click("Zoom in")
  touch(tab, 120, -80)
  look(tab)
  expect is_wall(color_at(tab, 132, -80))

  tab.click("Zoom out")
  look(tab)
  expect is_wall(color_at(tab, 60, -40)) and is_agar(color_at(tab, 120, -80))
}

// Whether a white line crosses a small circle round this place.
fn has_line_near(tab: BrowserTab, place: (F64, F64)) -> Bool {
  List
    .filled_by(40, k => tau * F64(k) / 40.0)
    .any(angle => is_white(color_at(tab, place.0 + 6.0 * angle.cos(), place.1 + 6.0 * angle.sin())))
}

test "a touched cell's line is drawn back to a founder in the drop" {
  set_time_limit(12m)
  tab = open_lab()

  // A mutant would have a longer name, and another shade.
  for button in ["None", "Run again"] { tab.click(button) }
  grow(tab, hours: 25)
  touch(tab, 70, 20)
  wait(2s)
  look(tab)
  (a, founder) = (place_of(tab, "A"), place_of(tab, "founder"))
  expect (a.0 - 70.0).hypot(a.1 - 20.0) < 1.0 and founder.0.hypot(founder.1) < 28.1
  expect is_white(color_at(tab, a.0, a.1)) and is_white(color_at(tab, founder.0, founder.1))
  expect has_line_near(tab, a) and has_line_near(tab, founder)

  described = tab.texts(css(".touched"))[0]
  expect tab.has_text(css(".story"), "generations to a founder")

  touch(tab, 140, 0)
  look(tab)
  expect tab.count(css(".tag")) == 0 and not is_white(color_at(tab, a.0, a.1))
  dye = dye_of(color_at(tab, a.0, a.1)) else panic("the touch was well inside the colony")
  expect described.starts_with("A {dye.label}, born in hour")
}

test "two cells' lines meet at a marked ancestor, unless they have different founders" {
  set_time_limit(12m)
  tab = open_lab()
  tab.click("One cell")
  grow(tab, hours: 32)

  // By luck, a pair's lines may only meet beside the founder, whose dot would hide the meeting's.
  for down in [18.0, 0.0, -18.0] {
    touch(tab, 60, down)
    touch(tab, 58, down + 6.0)
    wait(2s)
    meeting = place_of(tab, "lines meet")
    if meeting.0.hypot(meeting.1) > 8.0 { break }
  }

  look(tab)
  (x, y) = place_of(tab, "lines meet")
  spot = color_at(tab, x, y)
  expect 8.0 < x.hypot(y) < 62.0 and is_white(spot) and spot.b < spot.r - 30
  expect tab.has_text(css(".story"), "most recent common ancestor was born")
  expect tab.count(css(".founder")) == 1 and has_line_near(tab, place_of(tab, "founder"))

  tab.click("Pure luck")
  expect tab.count(css(".tag")) == 0
  touch(tab, 8, 0)
  touch(tab, -8, 0)
  wait(2s)
  expect tab.has_text(css(".story"), "never meet")
  expect tab.count(css(".founder")) == 2 and tab.count(css(".meeting")) == 0
  tags = tab.bounding_boxes(css(".founder span"))
  expect not tags[0].overlaps(tags[1])
}

test "a line has as many generations when its founder is touched too, and a new run lets go of it" {
  set_time_limit(12m)
  tab = open_lab()
  tab.click("One cell")
  grow(tab, hours: 24)
  touch(tab, 30, 0)
  story = tab.texts(css(".story"))[0]
  count = story.words().list().filter_map(word => word.to_int())[0]

  // A generation moves one cell width.
  expect 30 <= count < 60
  touch(tab, 0, 0)
  expect tab.has_text(
    css(".story"),
    "dabbed in hour 0. That's {count} generations before A and 0 before B.",
  )

  tab.click("Run again")
  expect tab.count(css(".tag")) == 0 and tab.has_text(css(".story"), "Touch any cell")
}

fn are_tags_apart(tab: BrowserTab) -> Bool {
  tags = tab.bounding_boxes(css(".tag span"))
  tags.all(tag => tags.count(other => other.overlaps(tag)) == 1)
}

test "no tag hides another" {
  set_time_limit(12m)
  tab = open_lab()
  tab.click("One cell")
  grow(tab, hours: 24)
  tab.click("Pause")

  // These are kin that are far and near, and the founder itself.
  places = [(0.0, 0.0), (3.0, 0.0), (0.0, -8.0), (30.0, 0.0), (30.0, 3.0)]
  for k, a in places {
    for b in places[..k] {
      touch(tab, a.0, a.1)
      touch(tab, b.0, b.1)
      wait(2s)
      expect tab.count(css(".tag")) == 4 and are_tags_apart(tab)
    }
  }
}

test "on a phone, the tags of cells at the rim are wholly in the picture, and apart" {
  set_time_limit(12m)
  tab = open_lab(width: 390, height: 800)
  fill_dish(tab)
  round_the_rim = List.filled_by(8, k => {
    (a, b) = (tau * F64(k) / 8.0, tau * F64(k) / 8.0 - 0.02)
    ((159.5 * a.cos(), 159.5 * a.sin()), (159.5 * b.cos(), 159.5 * b.sin()))
  })

  for (a, b) in [((-20.0, -157.0), (20.0, -157.0)), ((158.0, 0.0), (158.0, 8.0))] + round_the_rim {
    touch(tab, a.0, a.1)
    touch(tab, b.0, b.1)
    wait(2s)
    (picture, tags) = (tab.bounding_box(css("#dish")), tab.bounding_boxes(css(".tag span")))
    expect tags.size == 4 and are_tags_apart(tab)
    for tag in tags {
      expect picture.x <= tag.x and tag.x + tag.width <= picture.x + picture.width
      expect picture.y <= tag.y and tag.y + tag.height <= picture.y + picture.height
    }
  }
}

test "mutants of one blue cell show as other shades" {
  set_time_limit(12m)
  tab = open_lab()
  tab.click("One cell")
  grow(tab, hours: 45)
  look(tab)
  turns = colors_around(tab, 85, count: 40).map(color => hue_of(color) - F64(Dye.sky.hue))
  expect turns.any(turn => turn < -10.0) and turns.any(turn => turn > 15.0)
  expect turns.all(turn => turn.abs() < 40.0)
}

test "ancestors show as veins, and can be lit alone" {
  set_time_limit(12m)
  tab = open_lab()
  tab.click("One cell")
  tab.click("None")
  grow(tab, hours: 32)
  tab.click("Pause")
  for _ in 0..2 { tab.click("Zoom in") }

  // The founder is in the center, and is everyone's ancestor. Most other cells are nobody's.
  look(tab)
  median = colors_around(tab, 60).map(brightness).sorted()[12]
  expect median > 120 and brightness(color_at(tab, 0, 0)) > median + 30

  tab.click("Show all surviving lines")
  look(tab)
  expect colors_around(tab, 60).count(is_yeast) < 8 and is_yeast(color_at(tab, 0, 0))
}

test "the founder of a cell at the rim is lit as a survivor, and the drop's middle isn't" {
  set_time_limit(12m)
  tab = open_lab()
  grow(tab, hours: 45)
  founders = [(161.0, 0.0), (-161.0, 0.0)].map(((x, y)) => {
    touch(tab, x, y)
    wait(2s)
    founder = place_of(tab, "founder")
    tab.press("escape")
    founder
  })

  tab.click("Show all surviving lines")
  look(tab)
  expect tab.count(css(".tag")) == 0 and not is_yeast(color_at(tab, 0, 0))
  expect founders.all(((x, y)) => brightness(color_at(tab, x, y)) > 120)
}

test "the microscope follows the edge, until the pointer takes it somewhere" {
  set_time_limit(12m)
  tab = open_lab(height: 840)
  wait(12s)
  look(tab)
  at_edge = through_microscope(tab)
  expect 3 < at_edge.count(is_yeast) < 22

  point_at(tab, 120, 60)
  look(tab)
  expect through_microscope(tab).all(is_agar)

  // The drop is a jumble of single cells.
  point_at(tab, 5, 5)
  look(tab)
  expect Set.of(through_microscope(tab).filter_map(dye_of)).size >= 4
}

test "on a phone, the dish fills the width, and a pinch zooms without building" {
  set_time_limit(12m)
  tab = open_lab(width: 390, height: 800)
  expect tab.bounding_box(css("#dish")).width == 390.0
    and not tab.overflows_horizontally(css("html"))

  tab.click("Wall")
  tab.finger_down(css("#dish"), 85, 195)
  tab.finger_down(css("#dish"), 305, 195, finger: 2)
  tab.finger_move(css("#dish"), 10, 195)
  tab.finger_move(css("#dish"), 380, 195, finger: 2)
  tab.finger_up()
  tab.finger_up(finger: 2)
  look(tab)
  expect is_yeast(color_at(tab, 0, 100))
  expect is_agar(color_at(tab, -160, 0)) and is_agar(color_at(tab, 160, 0))
}

test "the colony comes back after the GPU is lost" {
  set_time_limit(12m)
  tab = open_lab()
  wait(4s)
  tab.lose_gpu(missing_for: 1s)
  wait(5s)
  look(tab)
  expect colors_around(tab, 30).all(is_yeast)
}

test "a browser without WebGPU is told so" {
  expect open_tab("/").is_visible("This page needs WebGPU to draw the dish.")
}
