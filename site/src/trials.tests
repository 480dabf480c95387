// Running a trial, and reading it.
import test_tabs { BrowserTab, css, role, wait }
import ./helpers {
  dab_only, dots, dye_of, empty_the_pipette, figure, finish_trial, has_notice, open_empty_dish,
  open_panels, pictures, use_by_keys, wait_for_pictures,
}
import ./rules/strain { Dye }

with test_tabs

fn entries(tab: BrowserTab, dye: Str, column: Str) -> List<Text> {
  tab.texts(css(".{dye}.{column} p"))
}

fn verdicts(tab: BrowserTab) -> List<Text> { tab.texts(css(".entry.verdict")) }

fn has_means_near(tab: BrowserTab, dye: Str, expected: [Int], within: Int = 2) -> Bool {
  means = entries(tab, dye, "mean").filter_map(text => text.cut(' ').1?.replace("%", "").to_int())
  means.size == 2 and [0, 1].all(tray => (means[tray] - expected[tray]).abs() <= within)
}

fn run_whole_trial(tab: BrowserTab) {
  tab.click("Run a trial")
  finish_trial(tab)
}

test "a trial is refused if no drop has yeast" {
  set_time_limit(5m)
  tab = open_panels()
  if each(false, true) {
    empty_the_pipette(tab)
    tab.click("Start over with this mix")
  } else {
    tab.click("Empty dish")
  }

  tab.click("Run a trial")
  expect has_notice(tab, "A trial needs yeast.") and tab.count(css("#trial")) == 0
}

test "the trays fill by turns, even while the dish is paused, and Stop keeps what's finished" {
  set_time_limit(5m)
  tab = open_panels()
  for button in ["Pause", "¼×", "Run a trial"] { tab.click(button) }
  cells = figure(tab, "#cells")
  expect tab.is_focused(css("#trial"))
    and tab.texts(css(".tray p")) == List.filled(2, "None has finished.")
  wait_for_pictures(tab, 7)
  expect tab.texts(css("#trial .progress")) == ["Growing: 4 dishes and 3 controls so far."]
  expect tab.attribute(css("#trial progress"), "max") == "40"

  tab.click("Stop")
  wait(2s)
  expect pictures(tab, ".of-dishes") == 4 and pictures(tab, ".of-controls") == 3
  expect tab.texts(css(".progress")) == List.filled(2, "Stopped after 4 dishes and 3 controls.")
  expect tab.texts(role(:status)).has("The trial is stopped.") and not tab.is_visible("Stop")
  expect dots(tab, "gold", "dishes").size == 4 and dots(tab, "gold", "controls").size == 3
  expect entries(tab, "gold", "leads").map(text => text.cut_text(" of ").1 else "") == ["4", "3"]
  expect verdicts(tab).is_empty()
  expect figure(tab, "#cells") == cells and tab.is_focused(css("#trial"))
}

test "a trial of one cell has blue pictures and two mean rates, and the dish grows on meanwhile" {
  set_time_limit(12m)
  tab = open_panels()
  for button in ["One cell", "4×", "Run a trial"] { tab.click(button) }
  finish_trial(tab)
  expect figure(tab, "#cells") > 1 and tab.count(css(".run")) == 0
  expect tab.texts(css("#trial .progress")) == ["Finished: 20 dishes and 20 controls."]
  paces = tab.texts(css(".tray p"))
  expect List.filled_by(9, k => "The edge's mean growth rate is {103 + k}%.").has(paces[0])
  expect paces[1] == "The edge's mean growth rate is 100%."

  expect tab.texts(css(".entry.color")) == ["Sky rate 100%"]
  expect entries(tab, "sky", "leads") == ["Dishes 20 of 20", "Controls 20 of 20"]
  expect verdicts(tab) == ["no clear difference score 200 of 400"]

  last = css(".of-controls li:last-child canvas")
  middle = tab.bounding_box(last).width / 2.0
  expect dye_of(tab.color_at(last, middle, middle)) == Dye.sky
}

test "Gold's slight advantage is listed, plotted on one scale and judged, on any screen" {
  set_time_limit(12m)
  tab = open_panels()
  tab.click("A slight advantage")
  run_whole_trial(tab)
  expect tab.texts(css(".entry.color"))
    == ["Coral rate 100%", "Gold rate 115%", "Mint rate 100%", "Sky rate 100%", "Violet rate 100%"]
  expect has_means_near(tab, "gold", [52, 11], within: 13)
  expect verdicts(tab)[1].starts_with("did better than in the controls score ")
  expect tab.has_text(css(".explanation"), "in under 2% of trials")

  for (width, height) in [(1280, 720), (800, 1100), (360, 740)] {
    tab.resize(width, height)
    expect not tab.overflows_horizontally(css("html"))
      and not tab.overflows_horizontally(css(".standings"))
    marks = tab.bounding_boxes(css(".gold .scale small")).map(box => box.x + box.width / 2.0)
    expect marks.size == 5 and marks[4] - marks[0] > 200.0
    for tray in ["dishes", "controls"] {
      boxes = tab.bounding_boxes(css(".gold .of-{tray} i"))
      expect boxes.size == 20
      for place, percent in dots(tab, "gold", tray) {
        along = (boxes[place].x + boxes[place].width / 2.0 - marks[0]) / (marks[4] - marks[0])
        expect (100.0 * along - F64(percent)).abs() < 1.0
      }
    }
  }
}

test "a trial lists the colors that were dabbed, at the rates that they had" {
  set_time_limit(12m)
  tab = open_empty_dish()
  dab_only(tab, "Coral", -60)
  dab_only(tab, "Gold", 60)
  use_by_keys(tab, "Food", [(-60.0, -140.0), (-60.0, 140.0)])
  tab.type("Gold growth rate", "130")
  run_whole_trial(tab)
  expect tab.texts(css(".entry.color")) == ["Coral rate 100%", "Gold rate 100%"]
  expect entries(tab, "coral", "leads") == ["Dishes 20 of 20", "Controls 20 of 20"]
  expect entries(tab, "gold", "leads") == ["Dishes 0 of 20", "Controls 0 of 20"]
  expect has_means_near(tab, "coral", [57, 57])

  dab_only(tab, "Gold", 100)
  tab.click("Run a trial")
  expect tab.texts(css(".gold.color")) == ["Gold rates 100%, 130%"]
  expect entries(tab, "gold", "mean") == ["Dishes –", "Controls –"]
}

test "after starting over with a faster Gold, it does better and Coral does worse" {
  set_time_limit(12m)
  tab = open_empty_dish()
  dab_only(tab, "Coral", -60)
  dab_only(tab, "Gold", 60)
  tab.type("Gold growth rate", "130")
  tab.click("Start over with this mix")
  run_whole_trial(tab)
  expect has_means_near(tab, "gold", [61, 50])
  expect verdicts(tab)
    == ["did worse score 0 of 400", "did better than in the controls score 400 of 400"]
}

test "colors in pens of their own lead no dish, and score 200" {
  set_time_limit(12m)
  tab = open_empty_dish()
  tab.type("Gold growth rate", "130")
  for (dye, x) in [("Gold", -70.0), ("Coral", 70.0)] {
    use_by_keys(tab, "Wall", [(x - 30.0, -30.0), (x + 30.0, 30.0), (x - 30.0, -30.0)])
    dab_only(tab, dye, x)
  }

  run_whole_trial(tab)
  expect verdicts(tab) == List.filled(2, "no clear difference score 200 of 400")
  for dye in ["coral", "gold"] {
    expect entries(tab, dye, "leads") == ["Dishes 0 of 20", "Controls 0 of 20"]
    expect dots(tab, dye, "dishes") + dots(tab, dye, "controls") == List.filled(40, 50)
  }
}

test "a buried dab is walled in forty times" {
  set_time_limit(12m)
  tab = open_empty_dish()
  for tool in ["Yeast", "Wall"] { use_by_keys(tab, tool, [(0.0, 0.0)]) }
  run_whole_trial(tab)
  expect tab.texts(css(".tray b")) == List.filled(40, "Walled in")
  expect tab.texts(css(".tray p")) == List.filled(2, "No mean growth rate, since none has an edge.")
  expect verdicts(tab) == List.filled(5, "no clear difference score 200 of 400")
  for dye in Dye.all {
    expect entries(tab, dye.name, "mean") == ["Dishes 0%", "Controls 0%"]
    expect entries(tab, dye.name, "losses") == ["Dishes 20 of 20", "Controls 20 of 20"]
  }
}
