// Whatever a mouse can do or find out, a keyboard can too.
import test_tabs { css, role, wait }
import ./helpers {
  color_at, drag, figure, grow, is_agar, is_wall, look, open_lab, open_panels, through_microscope,
  walk,
}
import ./lab/tools { Tool }

with test_tabs

test "the keys alone can touch two cells, and find where their lines meet" {
  set_time_limit(5m)
  tab = open_panels()
  tab.click("One cell")
  grow(tab, hours: 16)
  tab.press_in(css("#dish"), "right")
  for key in ["enter", "left", "left", "space"] { tab.press(key) }
  expect tab.count(css(".touched")) == 2
  expect tab.has_text(css(".story"), "most recent common ancestor")
}

// Taps and drags every tool, and gives the walls that show, the food and the number of cells.
fn built_with_every_tool(by_keys: Bool) -> (List<Bool>, Int, Int) {
  tab = open_lab()
  tab.click("Empty dish")
  tab.click("Pause")
  var at = (0.0, 0.0)
  for tool in Tool.all {
    // Each tool has a row of its own, but the wipe needs a wall to cut.
    (x, y) = if tool is :wipe { (25.0, 20.0) } else { (0.0, F64(Int(tool) * 20 - 20)) }

    // A tapped gate is long, and any nearer it would be in the way of the dragged one.
    tapped = (x - (if tool is :gate { 25.0 } else { 15.0 }), y)
    tab.click(tool.label)
    for (from, to) in [(tapped, tapped), ((x, y), (x + 25.0, y))] {
      if by_keys {
        tab.press_in(css("#dish"), "0")
        walk(tab, at, from)
        tab.key_down("space")
        walk(tab, from, to)
        tab.key_up("space")
        at = to
      } else {
        drag(tab, from, to)
      }
    }
  }

  look(tab)
  walls = [20.0, 40.0].flat_map(y => {
    [-35.0, -15.0, 0.0, 6.0, 12.5, 22.0, 35.0].map(x => is_wall(color_at(tab, x, y)))
  })

  (walls, figure(tab, "#food"), figure(tab, "#cells"))
}

test "every tool builds the same by keys as by the pointer" {
  set_time_limit(12m)
  (walls, food, cells) = built_with_every_tool(by_keys: false)
  expect walls.count(is_there => is_there) >= 4 and food > 186_500 and cells > 300

  // Which sites get a founder is luck, and the pointer is only as exact as a pixel.
  (keyed_walls, keyed_food, keyed_cells) = built_with_every_tool(by_keys: true)
  expect keyed_walls == walls and (keyed_food - food).abs() < 100
  expect (keyed_cells - cells).abs() < 100
}

test "every tooltip shows for the Tab key" {
  set_time_limit(5m)
  tab = open_panels()
  tab.click("Run again")
  tab.focus("Pure luck")
  var tips = 0
  for _ in 0..60 {
    tab.press("tab")
    if tab.is_focused("Pure luck") { break }
    wait(500ms)
    tips += tab.count(role(:tooltip))
  }

  expect tab.count(css(".run")) == 1 and tips == tab.count(css("[data-tip]"))
}

test "the keys zoom in on the crosshair, and the view and the microscope follow it" {
  set_time_limit(12m)
  tab = open_lab(height: 840)
  tab.click("Pause")
  tab.press_in(css("#dish"), "0")
  walk(tab, (0.0, 0.0), (20.0, -10.0))
  before = tab.bounding_box(css(".crosshair"))
  for _ in 0..4 { tab.press("+") }
  expect (tab.bounding_box(css(".crosshair")).x - before.x).abs() < 1.0
  expect tab.is_disabled("Zoom in")

  // That's 19 cell widths, which is further than the view reached.
  for _ in 0..60 { tab.press("right") }
  tab.press("enter")
  crosshair = tab.bounding_box(css(".crosshair"))
  expect crosshair.overlaps(tab.bounding_box(css("#dish")))
  expect (tab.bounding_box(css(".tag", text: "A")).x - crosshair.x).abs() < 30.0

  tab.press("0")
  walk(tab, (40.0, 0.0), (140.0, 0.0))
  look(tab)
  expect through_microscope(tab).all(is_agar)
}

test "nothing is built before the crosshair shows, or after the focus has left" {
  set_time_limit(5m)
  tab = open_panels()
  tab.click("Empty dish")
  tab.click("Yeast")
  tab.press_in(css("#dish"), "space")
  expect tab.count(css(".crosshair")) == 1

  tab.key_down("space")
  tab.focus("Pure luck")
  tab.focus(css("#dish"))
  tab.press("right")
  tab.key_up("space")
  expect figure(tab, "#cells") == 0

  tab.press("space")
  expect figure(tab, "#cells") > 0
}
