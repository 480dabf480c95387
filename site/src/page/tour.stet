// Until someone touches the page, it runs through the experiments by itself.
import ../lab/culture
import ../lab/experiments { Experiment }
import ./bench
import ./incubator
import ./notebook
import ./tracer
import ./viewer
import ./work

var is_touring = true

// The first dish has been growing for a while, so that there are wedges to see at once.
const head_start_hours = 18

pub fn end() { @is_touring = false }

// A screen reader's clicks may come with no press of a key or the pointer.
task give_way {
  await until work.has_any
  end()
}

task open {
  work.choose(:luck)
  for _ in 0..head_start_hours * culture.ticks_per_hour { incubator.advance() }
}

task move_on {
  run while @is_touring and notebook.latest.cells > 0

  loop {
    await until notebook.latest.is_over()
    await sleep(3s)
    show_survivors_of_this_dish()
    await sleep(7s)
    work.choose(after(bench.experiment))
  }
}

// This outlives the tour, so that someone who interrupts it doesn't find every later dish dark.
action show_survivors_of_this_dish() {
  restart if running

  shown = viewer.showing
  tracer.show_survivors(true)
  await until viewer.showing != shown
  tracer.show_survivors(false)
}

// The empty dish is last, and has nothing to watch.
fn after(experiment: Experiment) -> Experiment {
  Experiment.all[(Int(experiment) + 1) % Int(Experiment.empty)]
}

expect after(:luck) == :advantage and after(:mutants) == :luck
