// An experiment's lesson is never shown for a changed dish without saying so.
import random
import test_tabs { BrowserTab, css, role, wait }
import ./helpers {
  figure, is_said_to_be_changed, notices, open_dish, open_empty_dish, open_panels, open_paused,
  run_short_trial, use_by_keys,
}
import ./lab/experiments { Experiment }
import ./lab/mutagen { Frequency }

with test_tabs

fn heading(tab: BrowserTab) -> Text { tab.texts(css("#trial h2"))[0] }

fn start_over_with_gold_at(tab: BrowserTab, rate: Str) {
  tab.type("Gold growth rate", rate)
  tab.click("Start over with this mix")
}

test "a faster Gold is a change once it's in the dish, and its trial says so" {
  set_time_limit(5m)
  tab = open_paused()
  tab.type("Gold growth rate", "130")
  expect not is_said_to_be_changed(tab)
  tab.click("Start over with this mix")
  expect is_said_to_be_changed(tab)
  run_short_trial(tab)
  expect heading(tab) == "A trial of “Pure luck”, with your changes"

  start_over_with_gold_at(tab, "100")
  expect not is_said_to_be_changed(tab) and tab.count(css("#trial")) == 0
  tab.click("Undo")
  expect is_said_to_be_changed(tab) and heading(tab) == "A trial of “Pure luck”, with your changes"
}

test "other mutations or a pillar are changes, but an earlier trial keeps its heading" {
  set_time_limit(5m)
  tab = open_panels()
  for button in ["Pause", "Narrow gates"] { tab.click(button) }
  run_short_trial(tab)
  tab.click("Common")
  expect is_said_to_be_changed(tab) and heading(tab) == "A trial of “Narrow gates”"
  tab.click("Rare")
  expect not is_said_to_be_changed(tab)

  use_by_keys(tab, "Wall", [(80.0, 0.0)])
  expect is_said_to_be_changed(tab)
  tab.click("Run again")
  expect is_said_to_be_changed(tab) and heading(tab) == "A trial of “Narrow gates”"
}

test "a wipe of plain agar is a change, and so is the rate of a color that has no parts" {
  set_time_limit(5m)
  tab = open_paused()
  before = (figure(tab, "#cells"), figure(tab, "#food"))
  use_by_keys(tab, "Wipe", [(0.0, 130.0)])
  expect (figure(tab, "#cells"), figure(tab, "#food")) == before
  expect notices(tab).is_empty() and is_said_to_be_changed(tab)

  tab.click("One cell")
  tab.type("Gold growth rate", "130")
  expect not is_said_to_be_changed(tab)
  tab.click("Start over with this mix")
  expect is_said_to_be_changed(tab) and tab.texts(css("#founders")) == ["Founders: Sky 1"]
}

test "a control has no advantage, but that isn't a change of the student's" {
  set_time_limit(5m)
  tab = open_paused()
  tab.click("A slight advantage")
  run_short_trial(tab, finished: 2)
  open_dish(tab, "Control 1")
  expect tab.texts(css("#pace")) == ["The edge's mean growth rate is 100%."]
  expect not is_said_to_be_changed(tab) and heading(tab) == "A trial of “A slight advantage”"
}

test "an empty dish has no lesson to spoil" {
  set_time_limit(5m)
  tab = open_empty_dish()
  tab.click("Common")
  use_by_keys(tab, "Yeast", [(0.0, 0.0)])
  run_short_trial(tab)
  expect not is_said_to_be_changed(tab) and heading(tab) == "A trial of “Empty dish”"
}

test "on a phone, the line fits right under the lesson" {
  set_time_limit(5m)
  tab = open_panels()
  tab.resize(320, 640)
  for button in ["Pause", "Common"] { tab.click(button) }
  expect is_said_to_be_changed(tab)
  (lesson, line) = (tab.bounding_box(role(:tabpanel)), tab.bounding_box(css(".changed")))
  expect 0.0 <= line.y - (lesson.y + lesson.height) < 20.0
  expect line.x >= 0.0 and line.x + line.width <= 320.0
  expect not tab.overflows_horizontally(css(".changed"))
  expect not tab.overflows_horizontally(css("html"))
}

// ## Any change

type Step = slide_rate | slide_parts | start_over | frequency | switch | build | run_again | choose

// Which of the pipette's sliders are away from where the experiment had them.
data Moved { rate: Bool = false, parts: Bool = false }

data Changes {
  pipette: Moved = Moved {},
  dish: Moved = Moved {},
  frequency: Bool = false,
  switch: Bool = false,
  built: Bool = false,
}

test "after any steps in any experiment, the line shows just if the dish or Mutations differ" {
  set_time_limit(5m)
  place = each(0..Experiment.all.size)
  experiment = Experiment.all[place]
  tab = open_panels()
  for button in ["Pause", experiment.title] { tab.click(button) }
  var luck = random.new(place), made = Changes {}
  for _ in 0..40 {
    step = Step.all[luck.below(Step.all.size)]
    match step {
      :slide_rate => {
        made.pipette.rate = not made.pipette.rate
        tab.type("Sky growth rate", if made.pipette.rate { "101" } else { "100" })
      }
      :slide_parts => {
        made.pipette.parts = not made.pipette.parts
        tab.type("Sky parts", if made.pipette.parts { "0" } else { "10" })
      }
      :start_over => {
        made.dish = made.pipette
        tab.click("Start over with this mix")
      }
      :frequency => {
        chosen = Frequency.all[luck.below(Frequency.all.size)]
        made.frequency = chosen != experiment.mutagen().frequency
        tab.click(chosen.label)
      }
      :switch => {
        made.switch = not made.switch
        tab.click("They can change the growth rate")
      }
      :build => {
        made.built = true
        use_by_keys(tab, ["Wall", "Food"][luck.below(2)], [(35.0, 0.0)])
      }
      :run_again => tab.click("Run again")
      :choose => {
        made = Changes {}
        tab.click(experiment.title)
      }
    }

    is_changed = experiment is not :empty and made != Changes { pipette: made.pipette }
    expect (step, made, is_said_to_be_changed(tab)) == (step, made, is_changed)
  }
}

test "a trial's dish that has changes says so too, though the student's own has none now" {
  set_time_limit(5m)
  tab = open_panels()
  for button in ["Pause", "They can change the growth rate"] { tab.click(button) }
  run_short_trial(tab)
  tab.click("They can change the growth rate")
  expect not is_said_to_be_changed(tab) and heading(tab).ends_with("with your changes")
  open_dish(tab, "Dish 1")
  expect is_said_to_be_changed(tab)
  tab.click("Back to my dish")
  expect not is_said_to_be_changed(tab)
}
