// The clock that grows the dish, and its buttons.
import icons { Icon }
import ../lab/census { Census }
import ../lab/culture
import ./bench
import ./notebook
import ./viewer

table Speed | label: Str | hours_per_second: F64 {
  slow      | "¼×"       | 0.25
  usual     | "1×"       | 1.0
  fast      | "4×"       | 4.0
}

var speed = Speed.usual
var is_paused = false

// The figures beside a paused dish are its true ones.
tested claim if @is_paused { notebook.latest == Census.of(bench.current.dish) }

pub fn toggle_pause() {
  @is_paused = not @is_paused
  if @is_paused { notebook.record(bench.current.dish) }
}

// One tick of the student's own dish, unless it's waiting or its run has ended.
pub fn advance() {
  if viewer.is_trial_dish_open or notebook.latest.stops_clock() { return }
  bench.tick()
  if census.is_regular_count(bench.current.dish.clock) { notebook.record(bench.current.dish) }
}

task grow {
  var last_frame = await Window.next_frame(), ticks_due = 0.5
  loop {
    now = await Window.next_frame()

    // A hidden tab gets no frames, so the gap is limited.
    seconds = if @is_paused { 0.0 } else { min(now - last_frame, 250.0) / 1000.0 }
    last_frame = now
    ticks_due += seconds * @speed.hours_per_second * F64(culture.ticks_per_hour)
    while ticks_due >= 1.0 {
      advance()
      ticks_due -= 1.0
    }
  }
}

pub view Controls() {
  live verb = if @is_paused { "Play" } else { "Pause" }

  <div class="controls">
    <button
      class="icon"
      aria-label={@verb}
      data-tip={@verb}
      data-tip-keys="P"
      on.click={toggle_pause()}
    >
      <Icon name={if @is_paused { icons.play } else { icons.pause }}/>
    </button>
    <div class="segmented" role="group" aria-label="Speed">
      for choice in Speed.all {
        <button aria-pressed={choice == @speed} on.click={@speed = choice}>{choice.label}</button>
      }
    </div>
    <button
      class.primary={notebook.latest.is_over()}
      data-tip="Repeat this dish with new luck"
      data-tip-keys="R"
      on.click={bench.run_again()}
    >
      "Run again"
    </button>
  </div>
}
