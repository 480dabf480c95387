// The button that runs a trial, and the report of it that's below the bench.
import ../lab/trial { Tray, Trial, turn_count }
import ./standings { Explanation, Standings }
import ./trays { Pictures }
import ./trials
import ./viewer
import ./words

const outdated = "This trial is of the dish as it was, before your changes."

fn run() {
  if trials.start() { show() }
}

fn show() {
  trials.show_report()
  Window.focus(if viewer.chosen is some(turn) { "picture-{turn}" } else { "trial" })
  Window.scroll_to("trial")
}

fn put_away() {
  trials.hide_report()
  Window.scroll_to("dish")
  Window.focus("show-trial")
}

pub view TrialButtons() {
  <section class="trial-buttons">
    <div>
      <button data-tip="Grow your dish 20 times, beside 20 controls" on.click={run()}>
        "Run a trial"
      </button>
      if trials.kept is not none {
        <button id="show-trial" on.click={show()}>"Show the trial"</button>
      }
    </div>
    if trials.kept is some(shown) { <Progress shown={shown}/> }
    // This leaves out the count, or a screen reader would read it forty times.
    <p class="sr-only" role="status">
      if trials.kept is some(shown) { "The trial is {words.stage_of(shown, trials.is_running)}." }
      if trials.is_outdated { " {outdated}" }
    </p>
  </section>
}

view Progress(shown: Trial) {
  <div class="progress">
    <small>{words.progress(shown, trials.is_running)}</small>
    if trials.is_outdated {
      <small class="outdated">{outdated}</small>
    }
    if trials.is_running {
      <progress
        aria-label="The trial's progress"
        max={turn_count}
        value={shown.outcomes.size}
      ></progress>
    }
  </div>
}

pub view Report() {
  shown = trials.kept else return

  if trials.is_report_hidden { return }

  <section id="trial" tabindex="-1" aria-labelledby="trial-title">
    <header>
      <h2 id="trial-title">
        "A trial of “{shown.title}”"
        if shown.has_changes { ", with your changes" }
      </h2>
      <Progress shown={shown}/>
      if trials.is_running { <button on.click={trials.stop()}>"Stop"</button> }
      <button on.click={put_away()}>"Put away"</button>
    </header>
    <div class="trays">
      for tray in Tray.all { <Pictures shown={shown} tray={tray} key={shown.luck}/> }
    </div>
    <p class="muted">"Choose a picture to open that dish."</p>
    <Standings shown={shown}/>
    <Explanation/>
  </section>
}
