// What the yeast tool puts in the dish.
import test_tabs { BrowserTab, css }
import ./helpers { empty_the_pipette, figure, has_only_notice, open_empty_dish, percents }

with test_tabs

// Drags Yeast 40 cell widths, in steps of 5 that are halved by each zoom.
fn streak(tab: BrowserTab, zooms: Int = 0) {
  tab.click("Yeast")
  tab.press_in(css("#dish"), "0")
  for _ in 0..zooms { tab.press("+") }
  tab.key_down("space")
  for _ in 0..8 << zooms { tab.press("right") }
  tab.key_up("space")
}

// It covers 971 sites, and half of them should get a founder, give or take 16.
test "a streak is as dense as a dab at any speed, and in the next run too" {
  set_time_limit(5m)
  tab = open_empty_dish()
  streak(tab, zooms: each(0..=4))
  expect 420 < figure(tab, "#cells") < 550
  tab.click("Run again")
  expect 420 < figure(tab, "#cells") < 550
}

test "a streak from an empty pipette is explained once, as a tap is" {
  set_time_limit(5m)
  tab = open_empty_dish()
  empty_the_pipette(tab)
  streak(tab)
  expect has_only_notice(tab, "The pipette is empty.")
}

test "a dab and a streak have the mix that was in the pipette, in later runs too" {
  set_time_limit(5m)
  tab = open_empty_dish()
  tab.click("Only Violet")
  tab.type("Violet growth rate", "85")
  streak(tab)
  tab.press("down")
  tab.press("space")
  tab.click("Only Coral")
  for _ in 0..2 {
    expect percents(tab) == [0, 0, 0, 0, 100]
    expect tab.texts(css("#pace")) == ["The edge's mean growth rate is 85%."]
    tab.click("Run again")
  }
}
