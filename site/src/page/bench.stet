// The dish that's on the bench, and how it was set up.
import ../lab/culture { Culture }
import ../lab/experiments { Experiment }
import ../lab/marks { Mark }
import ./notebook
import ./pipette
import ./tracer

pub var experiment = Experiment.luck
pub var current = Culture(0)

// This goes up whenever a fresh dish replaces the current one.
pub var dish_number = 0

// The experiment's marks, and then those that the person has added.
var layout: List<Mark> = []

const ticks_per_count = 20

pub fn choose(chosen: Experiment) {
  @experiment = chosen
  pipette.load(chosen)
  start_over()
}

// Sets the experiment up from scratch, with whatever is in the pipette.
pub fn start_over() {
  @layout = @experiment.layout(pipette.contents)
  notebook.clear()
  pour()
}

// Repeats the whole layout with new luck, and keeps the last result to compare.
pub fn run_again() {
  notebook.turn_page()
  pour()
}

fn pour() {
  var fresh = Culture(Random.below(1 << 40))
  for mark in @layout { mark.apply(edit fresh) }
  @current = fresh
  @dish_number += 1
  tracer.clear()
  notebook.record(@current.dish)
}

pub fn add(mark: Mark) {
  @layout.push(mark)
  mark.apply(edit @current)
  notebook.record(@current.dish)
}

pub fn tick() {
  if notebook.latest.is_over() { return }
  @current.tick(pipette.mutating)
  if @current.dish.clock % ticks_per_count == 0 { notebook.record(@current.dish) }
}
