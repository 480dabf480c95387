// The figures beside a paused dish are its true ones.
import test_tabs { BrowserTab, becomes_true, css, wait }
import ./helpers { figure, founders, open_panels, use_by_keys }

with test_tabs

fn cells_and_food(tab: BrowserTab) -> (Int, Int) { (figure(tab, "#cells"), figure(tab, "#food")) }

test "while it's paused, a dab adds just its founders and costs no food, and a pillar adds nothing" {
  set_time_limit(5m)
  tab = open_panels()
  expect becomes_true(9s, () => figure(tab, "#hour") == 26)
  wait(250ms)
  tab.click("Pause")
  ((cells, food), dabbed) = (cells_and_food(tab), founders(tab).sum())
  expect food + cells - dabbed == 185_690
  use_by_keys(tab, "Yeast", [(0.0, -145.0)])
  landed = founders(tab).sum() - dabbed
  expect landed > 80 and cells_and_food(tab) == (cells + landed, food)

  tab.click("Play")
  wait(250ms)
  tab.click("Pause")
  before = cells_and_food(tab)
  use_by_keys(tab, "Wall", [(0.0, 145.0)])
  expect cells_and_food(tab) == before
}
