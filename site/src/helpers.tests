// Steps that the page's tests share. Places are given in cell widths from the center of the dish.
import colors
import math { tau }
import test_tabs { BrowserTab, TestColor, becomes_true, css, open_blank_tab, role, wait }
import ./rules/strain { Dye }

// Frames are slow to draw in a test, so there are few of them, and they're only drawn by `look`.
pub fn open_lab(width: Int = 1100, height: Int = 640) -> BrowserTab {
  tab = open_blank_tab()
  tab.add_gpu()
  if width < height { tab.add_touch_screen() }
  tab.resize(width, height)
  tab.set_frame_rate(4)
  tab.set_gpu_drawing(false)
  tab.visit("/")
  tab
}

// The words and figures need no GPU, and are far quicker to test without one.
pub fn open_panels() -> BrowserTab {
  tab = open_blank_tab()
  tab.set_frame_rate(4)
  tab.visit("/")
  tab
}

pub fn open_paused() -> BrowserTab {
  tab = open_panels()
  tab.click("Pause")
  tab
}

pub fn open_empty_dish() -> BrowserTab {
  tab = open_paused()
  tab.click("Empty dish")
  tab
}

pub fn figure(tab: BrowserTab, id: Str) -> Int {
  tab.texts(css(id))[0].replace(",", "").to_int() else panic("a figure is a number")
}

pub fn percents(tab: BrowserTab) -> List<Int> {
  tab.texts(css(".legend li")).filter_map(item => item.cut(' ').1?.replace("%", "").to_int())
}

// Each color's founders, in the pipette's order.
pub fn founders(tab: BrowserTab) -> List<Int> {
  entries = tab.texts(css("#founders span"))
  Dye.all.map(dye => {
    count = entries.filter_map(entry => entry.strip_prefix("{dye.label} ")).first() else return 0
    count.replace(",", "").to_int() else panic("a color has a number")
  })
}

// The outline of a color's band in the chart, as it's drawn.
pub fn chart_outline(tab: BrowserTab, dye: Dye) -> Text {
  tab.attribute(css(".chart polygon:nth-child({Int(dye) + 1})"), "points") else panic("it's drawn")
}

// The top of that band at each count, in percents of the chart from its top left.
pub fn chart_tops(tab: BrowserTab, dye: Dye) -> List<(F64, F64)> {
  corners = chart_outline(tab, dye).split(' ').list()
  corners[..corners.size / 2].map(corner => {
    [x, y] = corner.split(',').list().filter_map(number => number.to_float())
      else panic("a corner is two numbers")
    (x, y)
  })
}

// The notices that are showing, newest first, without the button that dismisses each.
pub fn notices(tab: BrowserTab) -> List<Text> {
  tab.texts(css(".toast")).map(text => text.replace(" ×", ""))
}

pub fn has_notice(tab: BrowserTab, words: Str) -> Bool {
  notices(tab).any(text => text.contains(words))
}

pub fn has_only_notice(tab: BrowserTab, words: Str) -> Bool {
  notices(tab).size == 1 and has_notice(tab, words)
}

// F8 goes to the newest notice.
pub fn take_newest_undo(tab: BrowserTab) {
  for key in ["f8", "enter"] { tab.press(key) }
}

// The line is a status, so that a screen reader announces it.
pub fn is_said_to_be_changed(tab: BrowserTab) -> Bool {
  tab.texts(role(:status)).has("You've changed this dish, so this may no longer be true.")
}

pub fn look(tab: BrowserTab) {
  tab.set_gpu_drawing(true)
  wait(500ms)
  tab.set_gpu_drawing(false)
}

pub fn grow(tab: BrowserTab, hours: Int = 1) {
  tab.click("4×")
  wait(250ms * hours)
  tab.click("1×")
}

// Lets a dish with no walls grow until its run is over.
pub fn fill_dish(tab: BrowserTab) {
  tab.click("4×")
  expect becomes_true(20s, () => figure(tab, "#cells") == 92_845)
  wait(1s)
}

// The canvas shows 346 cell widths along its shorter side.
pub fn pixel_of(tab: BrowserTab, x: F64, y: F64) -> (F64, F64) {
  box = tab.bounding_box(css("#dish"))
  scale = min(box.width, box.height) / 346.0
  (box.width / 2.0 + x * scale, box.height / 2.0 + y * scale)
}

pub fn point_at(tab: BrowserTab, x: F64, y: F64) {
  (across, down) = pixel_of(tab, x, y)
  tab.point_at(css("#dish"), across, down)
}

pub fn touch(tab: BrowserTab, x: F64, y: F64) { drag(tab, (x, y), (x, y)) }

pub fn drag(tab: BrowserTab, from: (F64, F64), to: (F64, F64)) {
  point_at(tab, from.0, from.1)
  tab.pointer_down()
  point_at(tab, to.0, to.1)
  tab.pointer_up()
}

pub fn empty_the_pipette(tab: BrowserTab) {
  tab.click("Only Sky")
  tab.type("Sky parts", "0")
}

// An arrow key moves five cell widths.
pub fn walk(tab: BrowserTab, from: (F64, F64), to: (F64, F64)) {
  (across, down) = (to.0 - from.0, to.1 - from.1)
  for (key, distance) in [("left", -across), ("right", across), ("up", -down), ("down", down)] {
    for _ in 0..(distance / 5.0).to_int_clamped(0, 99) { tab.press(key) }
  }
}

// A dab in the center of an empty dish, with a square of walls round it.
pub fn build_pen(tab: BrowserTab) {
  for button in ["Empty dish", "Yeast"] { tab.click(button) }
  tab.press_in(css("#dish"), "0")
  for key in ["space", "3"] { tab.press(key) }
  walk(tab, (0.0, 0.0), (20.0, 20.0))
  tab.key_down("space")
  walk(tab, (20.0, 20.0), (-20.0, -20.0))
  walk(tab, (-20.0, -20.0), (20.0, 20.0))
  tab.key_up("space")
}

// Takes the crosshair from the center through these places and back. The tool is held down from the
// first to the last, so one place is a tap.
pub fn use_by_keys(tab: BrowserTab, tool: Str, places: [(F64, F64)]) {
  tab.click(tool)
  tab.press_in(css("#dish"), "0")
  walk(tab, (0.0, 0.0), places[0])
  tab.key_down("space")
  for k in 1..places.size { walk(tab, places[k - 1], places[k]) }
  tab.key_up("space")
  walk(tab, places[places.size - 1], (0.0, 0.0))
}

// Dabs one color, this far to the right of the center.
pub fn dab_only(tab: BrowserTab, dye: Str, x: F64) {
  tab.click("Only {dye}")
  use_by_keys(tab, "Yeast", [(x, 0.0)])
}

pub fn color_at(tab: BrowserTab, x: F64, y: F64) -> TestColor {
  (across, down) = pixel_of(tab, x, y)
  tab.color_at(css("#dish"), across, down)
}

pub fn colors_around(tab: BrowserTab, radius: F64, count: Size = 24) -> List<TestColor> {
  List.filled_by(count, k => {
    angle = tau * F64(k) / F64(count)
    color_at(tab, radius * angle.cos(), radius * angle.sin())
  })
}

pub fn through_microscope(tab: BrowserTab) -> List<TestColor> {
  List.filled_by(
    24,
    k => tab.color_at(css("#microscope"), F64(10 + k % 6 * 42), F64(10 + k / 6 * 52)),
  )
}

fn oklab_of(color: TestColor) -> (F64, F64, F64) {
  colors.rgb(u8(color.r), u8(color.g), u8(color.b)).to_oklab()
}

pub fn hue_of(color: TestColor) -> F64 {
  (_, a, b) = oklab_of(color)
  (-b).atan2(-a).to_degrees() + 180.0
}

// The dye that a color looks like, unless it's dark or gray.
pub fn dye_of(color: TestColor) -> Dye? {
  (lightness, a, b) = oklab_of(color)
  if lightness < 0.42 or a.hypot(b) < 0.08 { return none }
  Dye.all.max_by(dye => (F64(dye.hue) - hue_of(color)).to_radians().cos())
}

pub fn is_agar(color: TestColor) -> Bool { color.r < color.b and 28 < color.b < 75 }
pub fn is_wall(color: TestColor) -> Bool { 115 < color.r <= color.g <= color.b < color.r + 30 }

// A pixel that two colors share can be gray, so this goes by brightness.
pub fn is_yeast(color: TestColor) -> Bool { brightness(color) > 120 and not is_wall(color) }

pub fn is_rich_food(color: TestColor) -> Bool { color.g > color.r + 30 and 70 < color.g < 110 }
pub fn is_white(color: TestColor) -> Bool { min(color.r, min(color.g, color.b)) > 190 }

// The place in the dish that a tag is pinned to.
pub fn place_of(tab: BrowserTab, tag: Str) -> (F64, F64) {
  (box, pin) = (tab.bounding_box(css("#dish")), tab.bounding_box(css(".tag", text: tag)))
  scale = min(box.width, box.height) / 346.0
  (
    (pin.x + 1.0 - box.x - box.width / 2.0) / scale,
    (pin.y + 1.0 - box.y - box.height / 2.0) / scale,
  )
}

pub fn brightness(color: TestColor) -> Int { max(color.r, max(color.g, color.b)) }

// ## Trials

// How many pictures there are in a tray, or in both.
pub fn pictures(tab: BrowserTab, tray: Str) -> Int { tab.count(css("#trial {tray} canvas")) }

// In a test, a worker takes 10 ms for each dish.
pub fn wait_for_pictures(tab: BrowserTab, count: Int) {
  for _ in 0..200 {
    if pictures(tab, ".tray") < count { wait(5ms) }
  }

  expect pictures(tab, ".tray") == count
}

// A trial of a paused dish, which has this many of its 40 so far.
pub fn open_with_trial(finished: Int) -> BrowserTab {
  tab = open_paused()
  tab.click("Run a trial")
  wait_for_pictures(tab, finished)
  tab
}

// Runs a trial, and stops it when it has this many of its 40.
pub fn run_short_trial(tab: BrowserTab, finished: Int = 1) {
  tab.click("Run a trial")
  wait_for_pictures(tab, finished)
  tab.click("Stop")
}

pub fn open_dish(tab: BrowserTab, name: Str) {
  tab.click(name)
  wait(15ms)
  expect tab.texts(css("#opened p")) == [name]
}

pub fn finish_trial(tab: BrowserTab) {
  wait(500ms)
  expect pictures(tab, ".tray") == 40
}

// The percents that a color's dots stand for, as a screen reader is told them.
pub fn dots(tab: BrowserTab, dye: Str, tray: Str) -> List<Int> {
  label = tab.attribute(css(".{dye} .lane.of-{tray}"), "aria-label") else panic("it has a label")
  label.replace("%", "").replace(",", "").words().list().filter_map(word => word.to_int())
}
