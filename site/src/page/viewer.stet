// The dish that's on show. That's the student's own, unless one of the trial's has been opened.
import worker
import extra/zoomable/zoom { Zoom }
import widgets/toasts
import ../lab/culture { Culture }
import ../lab/trial { Trial, Turn }
import ../rules/pedigree { CellId }
import ./bench
import ./grower { Specimen }
import ./hand
import ./notebook
import ./tracer
import ./words

// How the student was looking at their own dish, which waits until they go back.
data Look { touched: List<CellId>, zoomed: Zoom }

data Opened { turn: Turn, specimen: Frozen<Specimen>, left: Look }

// A dish takes a moment to grow again, so it's chosen before it's opened.
pub var chosen: Turn? = none
var opened: Opened? = none

// It counts as open from when it's chosen.
pub live is_trial_dish_open = @chosen is not none

// This changes whenever another dish comes on show.
pub live showing = (bench.dish_number, @opened?.turn)

pub live latest = if @opened is some(other) { other.specimen.counted } else { notebook.latest }
pub live history = if @opened is some(other) { other.specimen.history } else { notebook.history }

// This lends the dish, which is too large to copy in every frame.
pub fn with_shown<R: Owned>(use: fn(Culture) -> R) -> R {
  if @opened is some(other) { use(other.specimen.grown) } else { use(bench.current) }
}

pub action open(from: Trial, turn: Turn) {
  restart if running

  @chosen = turn
  Window.focus("opened")
  Window.scroll_to("opened")
  if @opened?.turn == turn { return }

  (planned, seed) = from.plan(turn)
  specimen = await worker.run(() => grower.regrow(planned, seed)) else {
    toasts.show(
      "That dish can't be opened, since part of the page couldn't be loaded.",
      kind: :error,
    )
    @chosen = @opened?.turn
    return
  }

  if specimen.counted != from.outcomes[turn].counted { panic("one seed gives one dish") }
  left = @opened?.left else Look { touched: tracer.touched, zoomed: hand.frame.zoom }
  @opened = Opened { turn, specimen: Frozen.of(specimen), left }
  tracer.clear()
  hand.show_all()
}

pub fn go_back() {
  open.stop()
  @chosen = none
  closed = @opened.take() else return
  tracer.trace_from(closed.left.touched)
  hand.zoom_to(closed.left.zoomed)
}

pub view Banner() {
  turn = @chosen else return
  is_ready = @opened?.turn == turn

  <section id="opened" class.waiting={not is_ready} tabindex="-1" aria-label={trial.name_of(turn)}>
    <p role="status">
      if is_ready { {words.label_of(turn, @latest)} } else { "Opening {trial.name_of(turn)}…" }
    </p>
    <button
      class="primary"
      on.click={
        go_back()
        Window.focus("dish")
      }
    >
      "Back to my dish"
    </button>
  </section>
}
