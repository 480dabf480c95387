// The student's trial, which grows in a worker while the page goes on.
import worker
import widgets/toasts
import ../lab/trial { Trial, turn_count }
import ./grower

pub var kept: Trial? = none
pub live is_running = grow.running

pub fn start(fresh: Trial) {
  @kept = fresh
  grow(fresh)
}

pub fn stop() { grow.stop() }

action grow(fresh: Trial) {
  restart if running

  for turn in 0..turn_count {
    (planned, seed) = fresh.plan(turn)
    outcome = await worker.run(() => grower.count(planned, seed)) else {
      toasts.show("The trial had to stop, since part of the page couldn't be loaded.", kind: :error)
      return
    }

    if edit @kept is some(growing) { growing.outcomes.push(Frozen.of(outcome)) }
  }
}
