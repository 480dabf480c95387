// The dish that's on the bench, and the clock that grows it.
import ../lab/culture { Culture }
import ../lab/experiments { Experiment }
import ../lab/marks { Mark }
import ./tracer

pub var experiment = Experiment.luck
pub var pipette = Experiment.luck.mix()
pub var current = prepare(Experiment.luck.layout(Experiment.luck.mix()))

// This goes up whenever a fresh dish replaces the current one.
pub var dish_number = 1

fn prepare(layout: [Mark]) -> Culture {
  var fresh = Culture(Random.below(1 << 40))
  for mark in layout { mark.apply(edit fresh) }
  fresh
}

pub fn choose(chosen: Experiment) {
  @experiment = chosen
  @pipette = chosen.mix()
  @current = prepare(chosen.layout(@pipette))
  @dish_number += 1
  tracer.clear()
}

pub fn add(mark: Mark) { mark.apply(edit @current) }

// An hour in the dish takes a second.
task grow {
  var last_frame = await Window.next_frame(), ticks_due = 0.5
  loop {
    now = await Window.next_frame()

    // A hidden tab gets no frames, so the gap is limited.
    ticks_due += min(now - last_frame, 250.0) / 1000.0 * F64(culture.ticks_per_hour)
    last_frame = now
    while ticks_due >= 1.0 {
      @current.tick()
      ticks_due -= 1.0
    }
  }
}
