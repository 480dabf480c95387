// The dish that's on the bench, and the clock that grows it.
import ../lab/culture { Culture }
import ../lab/experiments { Experiment }
import ../lab/marks { Mark }
import ./notebook
import ./tracer

pub var experiment = Experiment.luck
pub var pipette = Experiment.luck.mix()
pub var mutating = Experiment.luck.mutagen()
pub var current = Culture(0)

// This goes up whenever a fresh dish replaces the current one.
pub var dish_number = 1

fn prepare(layout: [Mark]) -> Culture {
  var fresh = Culture(Random.below(1 << 40))
  for mark in layout { mark.apply(edit fresh) }
  fresh
}

pub fn choose(chosen: Experiment) {
  @experiment = chosen
  @pipette = chosen.mix()
  @mutating = chosen.mutagen()
  @current = prepare(chosen.layout(@pipette))
  @dish_number += 1
  tracer.clear()
  notebook.turn_page()
  notebook.record(@current.dish)
}

pub fn add(mark: Mark) {
  mark.apply(edit @current)
  notebook.record(@current.dish)
}

const ticks_per_count = 20

// The clock stops while nothing can grow.
fn tick() {
  if not notebook.latest.is_growing { return }
  @current.tick(@mutating)
  if @current.dish.clock % ticks_per_count == 0 { notebook.record(@current.dish) }
}

// An hour in the dish takes a second.
task grow {
  choose(:luck)
  var last_frame = await Window.next_frame(), ticks_due = 0.5
  loop {
    now = await Window.next_frame()

    // A hidden tab gets no frames, so the gap is limited.
    ticks_due += min(now - last_frame, 250.0) / 1000.0 * F64(culture.ticks_per_hour)
    last_frame = now
    while ticks_due >= 1.0 {
      tick()
      ticks_due -= 1.0
    }
  }
}
