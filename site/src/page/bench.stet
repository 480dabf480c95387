// The student's own dish, and how it was set up.
import ../lab/culture { Culture }
import ../lab/experiments { Experiment }
import ../lab/marks { Mark }
import ../lab/protocol { Protocol }
import ./notebook
import ./pipette
import ./tracer
import ./viewer

// `layout` has the experiment's marks, and then any that the student has added.
pub data Design { experiment: Experiment, layout: List<Mark> = [], has_own_marks: Bool = false }

pub var design = Design { experiment: :luck }
pub var current = Culture(0)

// This goes up whenever a fresh dish replaces the current one.
pub var dish_number = 0

pub live experiment = @design.experiment

// What "Run again" would pour.
pub live set_up = Protocol { layout: @design.layout, mutating: pipette.mutating }

pub fn new_luck() -> Int { Random.below(1 << 40) }

// Starts another design at hour 0.
pub fn pour(take next: Design) {
  @design = next
  put_on_bench(@set_up.pour(new_luck()))
}

// Brings back a design, with the dish that had grown from it.
pub fn restore(take earlier: Design, take grown: Culture) {
  @design = earlier
  put_on_bench(grown)
}

// Repeats the whole layout with new luck, and keeps the last result to compare.
pub fn run_again() {
  viewer.go_back()
  notebook.turn_page()
  put_on_bench(@set_up.pour(new_luck()))
}

fn put_on_bench(take next: Culture) {
  @current = next
  @dish_number += 1
  tracer.clear()
  notebook.record(@current.dish)
}

pub fn add(added: [Mark]) {
  @design.layout.extend(added)
  @design.has_own_marks = true
  for mark in added { mark.apply(edit @current) }
  notebook.record(@current.dish)
}

pub fn tick() { @current.tick(pipette.mutating) }
