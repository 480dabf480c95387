// Running a trial, and reading it.
import test_tabs { css, role, wait }
import ./helpers { dye_of, figure, finish_trial, open_panels, pictures, wait_for_pictures }
import ./rules/strain { Dye }

with test_tabs

test "a trial is refused if no drop has yeast" {
  set_time_limit(5m)
  tab = open_panels()
  if each(false, true) {
    tab.click("Only Sky")
    tab.type("Sky parts", "0")
    tab.click("Start over with this mix")
  } else {
    tab.click("Empty dish")
  }

  tab.click("Run a trial")
  expect tab.has_text(css(".toast"), "A trial needs yeast.") and tab.count(css("#trial")) == 0
}

test "the trays fill by turns, even while the dish is paused, and Stop keeps what's finished" {
  set_time_limit(5m)
  tab = open_panels()
  for button in ["Pause", "¼×", "Run a trial"] { tab.click(button) }
  cells = figure(tab, "#cells")
  expect tab.is_focused(css("#trial"))
    and tab.texts(css(".tray p")) == List.filled(2, "None has finished.")
  wait_for_pictures(tab, 7)
  expect tab.texts(css("#trial .progress")) == ["Growing: 4 dishes and 3 controls so far."]
  expect tab.attribute(css("#trial progress"), "max") == "40"

  tab.click("Stop")
  wait(2s)
  expect pictures(tab, ".dishes") == 4 and pictures(tab, ".controls") == 3
  expect tab.texts(css(".progress")) == List.filled(2, "Stopped after 4 dishes and 3 controls.")
  expect tab.texts(role(:status)).has("The trial is stopped.") and not tab.is_visible("Stop")
  expect figure(tab, "#cells") == cells and tab.is_focused(css("#trial"))
}

test "a trial of one cell has blue pictures and two mean rates, and the dish grows on meanwhile" {
  set_time_limit(12m)
  tab = open_panels()
  for button in ["One cell", "4×", "Run a trial"] { tab.click(button) }
  finish_trial(tab)
  expect figure(tab, "#cells") > 1 and tab.count(css(".run")) == 0
  expect tab.texts(css("#trial .progress")) == ["Finished: 20 dishes and 20 controls."]
  paces = tab.texts(css(".tray p"))
  expect List.filled_by(9, k => "The edge's mean growth rate is {103 + k}%.").has(paces[0])
  expect paces[1] == "The edge's mean growth rate is 100%."

  last = css(".controls li:last-child canvas")
  middle = tab.bounding_box(last).width / 2.0
  expect dye_of(tab.color_at(last, middle, middle)) == Dye.sky
}
