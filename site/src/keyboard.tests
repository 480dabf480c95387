// Whatever a mouse can do or find out, a keyboard can too.
import test_tabs { BrowserTab, css, role, wait }
import ./helpers { color_at, drag, figure, grow, is_wall, look, open_lab, open_panels }
import ./lab/tools { Tool }

with test_tabs

test "the keys alone can touch two cells, and find where their lines meet" {
  set_time_limit(5m)
  tab = open_panels()
  tab.click("One cell")
  grow(tab, hours: 16)
  tab.press_in(css("#dish"), "right")
  for key in ["enter", "left", "left", "space"] { tab.press(key) }
  expect tab.count(css(".touched")) == 2
  expect tab.has_text(css(".story"), "most recent common ancestor")
}

// An arrow key moves five cell widths.
fn walk(tab: BrowserTab, from: (F64, F64), to: (F64, F64)) {
  (across, down) = (to.0 - from.0, to.1 - from.1)
  for (key, distance) in [("left", -across), ("right", across), ("up", -down), ("down", down)] {
    for _ in 0..(distance / 5.0).to_int_clamped(0, 99) { tab.press(key) }
  }
}

// Taps and drags every tool, and gives the walls that show, the food and the number of cells.
fn built_with_every_tool(by_keys: Bool) -> (List<Bool>, Int, Int) {
  tab = open_lab()
  tab.click("Empty dish")
  tab.click("Pause")
  var at = (0.0, 0.0)
  for tool in Tool.all {
    // The later tools share the rows of the earlier ones, so the wipe has a wall to cut.
    (x, y) = (F64(Int(tool) / 3 * 25), F64(Int(tool) % 3 * 40 - 40))
    tab.click(tool.label)
    for (from, to) in [((-x - 25.0, y), (-x - 25.0, y)), ((x, y), (x + 40.0, y))] {
      if by_keys {
        tab.press_in(css("#dish"), "0")
        walk(tab, at, from)
        tab.key_down("space")
        walk(tab, from, to)
        tab.key_up("space")
        at = to
      } else {
        drag(tab, from, to)
      }
    }
  }

  look(tab)
  walls = [-40.0, 40.0].flat_map(y => {
    [-50.0, -25.0, -10.0, 10.0, 30.0, 45.0, 60.0, 75.0].map(x => is_wall(color_at(tab, x, y)))
  })

  (walls, figure(tab, "#food"), figure(tab, "#cells"))
}

test "every tool builds the same by keys as by the pointer" {
  set_time_limit(12m)
  (walls, food, cells) = built_with_every_tool(by_keys: false)
  expect walls.count(is_there => is_there) >= 4 and food > 186_500 and cells > 400

  // Which sites get a founder is luck, and the pointer is only as exact as a pixel.
  (keyed_walls, keyed_food, keyed_cells) = built_with_every_tool(by_keys: true)
  expect keyed_walls == walls and (keyed_food - food).abs() < 100 and keyed_cells > 400
}

test "every tooltip shows for the Tab key" {
  set_time_limit(5m)
  tab = open_panels()
  tab.click("Run again")
  tab.focus("Pure luck")
  var tips = 0
  for _ in 0..60 {
    tab.press("tab")
    if tab.is_focused("Pure luck") { break }
    wait(500ms)
    tips += tab.count(role(:tooltip))
  }

  expect tab.count(css(".run")) == 1 and tips == tab.count(css("[data-tip]"))
}
