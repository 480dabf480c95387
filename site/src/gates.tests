// What the Gate tool does where there are walls already.
import test_tabs { BrowserTab, css, wait }
import ./helpers {
  build_pen, chart_tops, color_at, drag, figure, has_notice, is_agar, is_wall, is_white, look,
  open_lab, open_panels, point_at, touch, walk,
}

with test_tabs

// Whether a white outline runs across the dish, within four cells of this place.
fn has_outline(tab: BrowserTab, x: F64, y: F64) -> Bool {
  List.filled_by(17, k => y - 4.0 + F64(k) / 2.0).any(down => is_white(color_at(tab, x, down)))
}

test "a tap on a wall shows no cross and builds none, and its gap is in the next run too" {
  set_time_limit(12m)
  tab = open_lab()
  for button in ["Empty dish", "Wall"] { tab.click(button) }
  drag(tab, (0, -170), (0, 170))
  tab.click("Gate")
  point_at(tab, 0, -80)
  look(tab)
  expect not has_outline(tab, 20, -80)

  touch(tab, 0, -80)
  for _ in 0..2 {
    point_at(tab, 100, 100)
    look(tab)
    expect is_wall(color_at(tab, 0, -90)) and is_wall(color_at(tab, 0, -70))
    expect [-20.0, 0.0, 20.0].all(x => is_agar(color_at(tab, x, -80)))
    tab.click("Run again")
  }
}

test "a gate that another wall would block isn't shown or built, now or in the next run" {
  set_time_limit(12m)
  tab = open_lab()
  for button in ["Empty dish", "Wall"] { tab.click(button) }
  drag(tab, (-60, 40), (60, 40))
  tab.click("Gate")
  for (y, is_refused) in [(10.0, false), (34.0, true)] {
    point_at(tab, -35, y)
    tab.pointer_down()
    point_at(tab, 35, y)
    look(tab)
    expect has_outline(tab, 20, y - 3.0) != is_refused
    tab.pointer_up()
    expect has_notice(tab, "Another wall is in the way") == is_refused
  }

  for _ in 0..2 {
    point_at(tab, 100, 100)
    look(tab)
    expect is_agar(color_at(tab, 20, 32)) and is_wall(color_at(tab, 0, 39))
    expect is_wall(color_at(tab, 20, 10)) and is_agar(color_at(tab, 0.5, 10))
    tab.click("Run again")
  }
}

test "the keys cut a full pen open, which leaves the chart's earlier hours as they were" {
  set_time_limit(5m)
  tab = open_panels()
  build_pen(tab)
  wait(20s)
  tab.click("Pause")
  (penned, before) = (figure(tab, "#cells"), chart_tops(tab, :mint))

  // A gate along the outside of the wall is refused, as it is from the pointer.
  tab.press_in(css("#dish"), "4")
  walk(tab, (20.0, 20.0), (25.0, 20.0))
  tab.key_down("space")
  walk(tab, (25.0, 20.0), (25.0, -20.0))
  tab.key_up("space")
  expect has_notice(tab, "Another wall is in the way") and chart_tops(tab, :mint) == before

  walk(tab, (25.0, -20.0), (20.0, 10.0))
  tab.press("space")
  after = chart_tops(tab, :mint)
  expect after.size == before.size > 20 and after[..after.size - 1] == before[..before.size - 1]

  tab.click("Play")
  for _ in 0..2 {
    wait(20s)
    expect figure(tab, "#cells") > penned + 500
    tab.click("Run again")
  }
}
