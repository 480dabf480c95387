// The figures beside a paused dish are its true ones.
import random
import test_tabs { BrowserTab, becomes_true, css, wait }
import ./helpers { build_pen, chart_tops, figure, founders, open_panels, use_by_keys, walk }

with test_tabs

fn cells_and_food(tab: BrowserTab) -> (Int, Int) { (figure(tab, "#cells"), figure(tab, "#food")) }

test "while it's paused, a dab adds just its founders and costs no food, and a pillar adds nothing" {
  set_time_limit(5m)
  tab = open_panels()
  expect becomes_true(9s, () => figure(tab, "#hour") == 26)
  wait(250ms)
  tab.click("Pause")
  ((cells, food), dabbed) = (cells_and_food(tab), founders(tab).sum())
  expect food + cells - dabbed == 185_690
  use_by_keys(tab, "Yeast", [(0.0, -145.0)])
  landed = founders(tab).sum() - dabbed
  expect landed > 80 and cells_and_food(tab) == (cells + landed, food)

  tab.click("Play")
  wait(250ms)
  tab.click("Pause")
  before = cells_and_food(tab)
  use_by_keys(tab, "Wall", [(0.0, 145.0)])
  expect cells_and_food(tab) == before
}

// Wiping plain agar changes nothing, but has the dish counted afresh.
fn are_figures_true(tab: BrowserTab) -> Bool {
  shown = tab.texts(css(".figures, .shares"))
  tab.press_in(css("#dish"), "space")
  tab.texts(css(".figures, .shares")) == shown
}

test "a fresh count changes no figure, whenever and at whatever speed the dish was paused" {
  set_time_limit(5m)
  tab = open_panels()
  experiment = each("Pure luck", "One cell")
  for button in ["Pause", experiment, "Wipe"] { tab.click(button) }
  tab.press_in(css("#dish"), "0")
  walk(tab, (0.0, 0.0), (0.0, 150.0))
  var luck = random.new(1)
  for speed in ["¼×", "1×", "4×", "¼×"] {
    tab.click(speed)
    for _ in 0..4 {
      tab.click("Play")
      wait(250ms * luck.between(1, 3))
      if luck.chance(0.5) { tab.click("Pause") } else { tab.press("p") }
      expect (speed, are_figures_true(tab)) == (speed, true)
    }
  }
}

// The chart is 3,300 ticks wide, and gives each count's place to within two.
fn last_tick_charted(tab: BrowserTab) -> F64 {
  33.0 * (chart_tops(tab, :coral).map(((x, _)) => x).max() else panic("there's a count"))
}

test "a run ends on a third of an hour, as a trial's does, however often it's paused" {
  set_time_limit(5m)
  tab = open_panels()
  build_pen(tab)
  tab.click("¼×")
  for _ in 0..3 {
    tab.click("Run again")
    while tab.count(css(".controls .primary")) == 0 {
      wait(250ms)
      for button in ["Pause", "Play"] { tab.click(button) }
    }

    wait(2s)
    thirds = last_tick_charted(tab) / 20.0
    expect thirds > 9.0 and (thirds - thirds.round()).abs() < 0.1
  }
}
