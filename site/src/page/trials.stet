// The student's trial, which grows in a worker while the page goes on.
import worker
import widgets/toasts
import ../lab/trial { Trial, turn_count }
import ./bench
import ./grower
import ./viewer

pub var kept: Trial? = none
pub var is_report_hidden = false
pub live is_running = grow.running
pub live is_offering_undo = offer_undo.running
pub live is_outdated = @kept is some(shown) and shown.given != bench.set_up

// Grows what "Run again" would pour, many times over and off the bench. Gives false if it's
// refused.
pub fn start() -> Bool {
  if bench.set_up.dyes().is_empty() {
    toasts.show("A trial needs yeast. Dab some in the dish first.")
    return false
  }

  fresh = Trial {
    title: bench.experiment.title,
    has_changes: bench.experiment.is_changed_in(bench.set_up),
    given: bench.set_up,
    luck: bench.new_luck(),
  }

  take_the_place(fresh)
  grow(fresh)
  true
}

pub fn stop() { grow.stop() }
pub fn hide_report() { @is_report_hidden = true }
pub fn show_report() { @is_report_hidden = false }
pub fn clear() { restore(none) }

// One that was running comes back stopped.
pub fn restore(take other: Trial?) {
  stop()
  viewer.go_back()
  (@kept, @is_report_hidden) = (other, false)
}

fn take_the_place(other: Trial) {
  if @kept is some(cleared) { offer_undo(cleared) }
  restore(other)
}

// This brings back only the trial, since the student's own dish has gone on meanwhile.
action offer_undo(cleared: Trial) {
  overlap if running

  notice = "Your trial of “{cleared.title}” was replaced."
  if await toasts.show_with_button(notice, "Undo", duration: 30s) { take_the_place(cleared) }
}

action grow(fresh: Trial) {
  restart if running

  for turn in 0..turn_count {
    (planned, seed) = fresh.plan(turn)
    outcome = await worker.run(() => grower.count(planned, seed)) else {
      toasts.show("The trial had to stop, since part of the page couldn't be loaded.", kind: :error)
      return
    }

    if edit @kept is some(growing) { growing.outcomes.push(Frozen.of(outcome)) }
  }
}
