// The line that gives each color's founders.
import test_tabs { BrowserTab, becomes_true, css, wait }
import ./helpers {
  dab_only, figure, founders, open_dish, open_empty_dish, open_panels, open_paused, run_short_trial,
  use_by_keys,
}

with test_tabs

fn line(tab: BrowserTab) -> List<Text> { tab.texts(css("#founders")) }

test "the line adds up every dab and streak, in the pipette's order, and an empty dish has none" {
  set_time_limit(5m)
  tab = open_empty_dish()
  expect line(tab).is_empty()

  dab_only(tab, "Violet", 0)
  violet = figure(tab, "#cells")
  expect line(tab) == ["Founders: Violet {violet}"]

  dab_only(tab, "Gold", -30)
  use_by_keys(tab, "Yeast", [(-60.0, 30.0), (60.0, 30.0)])
  gold = figure(tab, "#cells") - violet
  expect line(tab) == ["Founders: Gold 1,{(gold - 1000).zero_pad(3)}, Violet {violet}"]

  tab.click("Empty dish")
  expect line(tab).is_empty()
}

test "the line is the same when the run is over, even with common mutations" {
  set_time_limit(5m)
  tab = open_panels()
  experiment = each("A slight advantage", "One cell")
  for button in [experiment, "Common", "4×"] { tab.click(button) }
  (at_first, dabbed) = (line(tab), figure(tab, "#cells"))
  expect founders(tab).sum() == dabbed
  if experiment == "One cell" { expect at_first == ["Founders: Sky 1"] }

  expect becomes_true(30s, () => line(tab) != at_first or figure(tab, "#cells") == 92_845)
  wait(1s)
  expect line(tab) == at_first
}

fn mix_two_to_one(tab: BrowserTab) {
  tab.click("Only Coral")
  tab.type("Coral parts", "2")
  tab.type("Gold parts", "1")
}

fn two_thirds_of(total: Int) -> Int { (2 * total + 1) / 3 }

test "a tap is measured by itself, among the founders that miss a pillar" {
  set_time_limit(5m)
  tab = open_empty_dish()
  use_by_keys(tab, "Wall", [(10.0, 0.0)])
  mix_two_to_one(tab)
  use_by_keys(tab, "Yeast", [(0.0, 0.0)])
  total = figure(tab, "#cells")
  coral = two_thirds_of(total)
  expect 50 < total < 110 and line(tab) == ["Founders: Coral {coral}, Gold {total - coral}"]

  dab_only(tab, "Gold", -80)
  expect line(tab) == ["Founders: Coral {coral}, Gold {figure(tab, "#cells") - coral}"]
}

test "starting over and running again measure the drop afresh, and Undo brings back its line" {
  set_time_limit(5m)
  tab = open_panels()
  for button in ["Pause", "Run again"] { tab.click(button) }
  mix_two_to_one(tab)
  before = line(tab)
  tab.click("Start over with this mix")
  var totals = Set<Int>()
  for _ in 0..6 {
    total = figure(tab, "#cells")
    expect founders(tab) == [two_thirds_of(total), total - two_thirds_of(total), 0, 0, 0]
    totals.add(total)
    tab.click("Run again")
  }

  expect totals.size > 1
  tab.click("Undo")
  expect line(tab) == before
}

test "the line is that of a trial's dish while it's open, and then the student's own again" {
  set_time_limit(5m)
  tab = open_paused()
  tab.click("A slight advantage")
  run_short_trial(tab, finished: 2)

  // This dab isn't in the trial, so the two dishes can't have the same line by luck.
  dab_only(tab, "Gold", 60)
  own = founders(tab)
  expect 9 * own[1] - own.sum() > 500

  open_dish(tab, "Control 1")
  control = founders(tab)
  expect (9 * control[1] - control.sum()).abs() < 9
  expect tab.has_text(css("#families"), "Of {control.sum().with_commas()} founders")
  tab.click("Back to my dish")
  expect founders(tab) == own
}

test "on a phone, the line fits under the chart as plain text" {
  set_time_limit(5m)
  tab = open_panels()
  tab.resize(320, 640)
  tab.click("Pause")
  (chart, box) = (tab.bounding_box(css(".chart")), tab.bounding_box(css("#founders")))
  expect founders(tab).all(count => count > 0) and box.y > chart.y + chart.height
  expect box.x >= 0.0 and box.x + box.width <= 320.0
  expect not tab.overflows_horizontally(css("#founders"))
  expect not tab.overflows_horizontally(css("html"))

  // A screen reader skips what's hidden from it, and what's inside a picture.
  expect tab.count(css("#founders")) == 1
  expect tab.count(css("[aria-hidden=true] #founders, [role=img] #founders")) == 0
}
