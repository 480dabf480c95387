// These tests look at the picture that the GPU draws.
import test_tabs { open_tab, role, wait }
import ./helpers { color_at, colors_around, dye_of, is_agar, is_wall, is_yeast, look, open_lab }
import ./rules/strain { Dye }

with test_tabs

test "a drop of every color spreads over the agar, inside a glass rim" {
  set_time_limit(3m)
  tab = open_lab()
  wait(2s)
  look(tab)
  in_drop = colors_around(tab, 15, count: 60).filter_map(dye_of)
  expect Dye.all.all(dye => in_drop.has(dye))
  expect colors_around(tab, 75).all(is_agar)
  expect color_at(tab, -99, -132).b > 120 and color_at(tab, -160, -160).b < 25

  wait(26s)
  look(tab)
  expect colors_around(tab, 75).all(is_yeast)
}

test "walls are drawn where they stand, and the colony only gets out by the gates" {
  set_time_limit(3m)
  tab = open_lab()
  tab.click("Narrow gates")
  expect tab.has_text(role(:tabpanel), "Whoever reaches a gate first")
  wait(19s)
  look(tab)
  expect is_wall(color_at(tab, 0, 58)) and is_wall(color_at(tab, 0, -108))
  expect is_agar(color_at(tab, 0, 66)) and not is_wall(color_at(tab, 0, 107.6))
  expect dye_of(color_at(tab, 0, 50)) is not none and dye_of(color_at(tab, 64, 0)) is not none
}

test "the colony comes back after the GPU is lost" {
  set_time_limit(3m)
  tab = open_lab()
  wait(4s)
  tab.lose_gpu(missing_for: 1s)
  wait(5s)
  look(tab)
  expect colors_around(tab, 30).all(is_yeast)
}

test "a browser without WebGPU is told so" {
  expect open_tab("/").is_visible("This page needs WebGPU to draw the dish.")
}
