// What a person has made is never lost without a way back.
import test_tabs { BrowserTab, css, role, wait }
import ./helpers { chart_outline, figure, has_notice, notices, open_panels }

with test_tabs

// Moves the crosshair one step to the right, and taps there.
fn tap_further_right(tab: BrowserTab, tool: Str) {
  tab.click(tool)
  tab.press_in(css("#dish"), "right")
  tab.press("space")
}

test "a dish that was built by hand can be brought back after starting over" {
  set_time_limit(5m)
  tab = open_panels()
  tab.click("Empty dish")
  tap_further_right(tab, "Yeast")
  wait(3s)
  tab.click("Pause")
  cells = figure(tab, "#cells")
  tab.click("Start over with this mix")
  expect cells > 200 and 80 < figure(tab, "#cells") < 160 and figure(tab, "#hour") == 0
  tab.click("Undo")
  expect figure(tab, "#cells") == cells
}

test "the browser asks before a reload, once there's something to lose" {
  set_time_limit(5m)
  tab = open_panels()
  tab.click("Empty dish")
  tab.reload()
  expect tab.browser_messages().is_empty()
  tab.click("Empty dish")
  tap_further_right(tab, "Wall")
  tab.reload()
  expect tab.browser_messages() == ["Leave site?"]
}

test "a class that does ten runs keeps ten results" {
  set_time_limit(5m)
  tab = open_panels()
  for _ in 0..10 {
    wait(1s)
    tab.click("Run again")
  }

  expect tab.count(css(".run")) == 10
}

// A screen reader or a spoken command may send a click with no press of a key or the pointer.
test "the tour doesn't replace a mix that was made by clicks alone" {
  set_time_limit(5m)
  tab = open_panels()
  for button in ["4×", "Only Mint"] { tab.fire_event(button, "click") }
  wait(25s)
  expect tab.has_text(role(:tabpanel), "All five colors") and tab.value("Gold parts") == "0"
}

type Made = yeast | food | result

// What shows of the work, apart from the luck of a new run.
fn signs_of_work(tab: BrowserTab) -> (List<Text>, Bool, Int) {
  (tab.texts(css("[role=tabpanel], #food")), figure(tab, "#cells") > 0, tab.count(css(".run")))
}

fn undo_if_offered(tab: BrowserTab) {
  if tab.count(role(:button, "Undo")) > 0 { tab.click("Undo") }
}

test "no button or key loses a mark or a result, unless Undo brings it back" {
  set_time_limit(5m)
  tab = open_panels()
  made = each(Made.yeast, Made.food, Made.result)
  tab.click(if made is :result { "Obstacles" } else { "Empty dish" })
  match made {
    :yeast => tap_further_right(tab, "Yeast")
    :food => tap_further_right(tab, "Food")
    :result => {
      wait(2s)
      tab.click("Run again")
    }
  }

  tab.click("Pause")
  before = signs_of_work(tab)
  for label in tab.texts(css("button")).filter(label => not label.is_empty()) {
    tab.click(css("button", text: label))
    undo_if_offered(tab)
    expect (label, signs_of_work(tab)) == (label, before)
  }

  letters = List.filled_by(26, k => "{Char(u8('a' + k))}")
  for key in letters + ["left", "right", "home", "end", "escape", "delete", "backspace"] {
    tab.press_in(css("[role=tab][aria-selected=true]"), key)
    undo_if_offered(tab)
    expect (key, signs_of_work(tab)) == (key, before)
  }
}

test "no change to the pipette or the mutations is lost to another experiment" {
  set_time_limit(5m)
  tab = open_panels()
  for control in ["Only Sky", "Common", "They can change the growth rate"] {
    tab.click("Obstacles")
    tab.click(control)
    before =
      (tab.texts(css(".portion, .mutations [aria-pressed=true]")), tab.count(css(":checked")))
    tab.click("Empty dish")
    undo_if_offered(tab)
    expect (tab.texts(css(".portion, .mutations [aria-pressed=true]")), tab.count(css(":checked")))
      == before
    tab.click("Empty dish")
    wait(31s)
  }
}

test "Undo brings back the chart and the layout, and can itself be undone" {
  set_time_limit(5m)
  tab = open_panels()
  tab.click("Empty dish")
  tap_further_right(tab, "Yeast")
  wait(2s)
  tab.click("Pause")
  chart = chart_outline(tab, :coral)
  tab.click("Obstacles")
  tap_further_right(tab, "Food")
  with_food = signs_of_work(tab)

  tab.click("Undo")
  expect chart_outline(tab, :coral) == chart
  tab.click("Run again")
  expect 80 < figure(tab, "#cells") < 160 and tab.count(css(".run")) == 1

  expect has_notice(tab, "“Obstacles”")
  tab.click("Undo")
  expect signs_of_work(tab) == with_food
}

test "looking through the experiments offers no Undo, and nor does trying a new mix" {
  set_time_limit(5m)
  tab = open_panels()
  for button in ["One cell", "Rich food", "Only Sky", "Start over with this mix"] {
    tab.click(button)
  }

  expect notices(tab).is_empty()
}

test "the offer of Undo leaves the zoom buttons clear" {
  set_time_limit(5m)
  tab = open_panels()
  for button in ["Only Sky", "Empty dish"] { tab.click(button) }
  for button in ["Zoom in", "Show all"] {
    expect not tab.bounding_box(css(".toast")).overlaps(tab.bounding_box(button))
  }
}
