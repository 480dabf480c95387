// The panel that chooses an experiment, and says what to look for in it.
import browser
import widgets/tabs
import ../lab/experiments { Experiment }
import ./bench
import ./hand
import ./trials
import ./viewer
import ./work

// The lesson is beside a trial's dish too, while one is open.
live may_be_false = bench.experiment.is_changed_in(bench.set_up)
  or (viewer.is_trial_dish_open
    and trials.kept is some(kept)
    and bench.experiment.is_changed_in(kept.given))

fn choose(experiment: Experiment) {
  work.choose(experiment)
  hand.show_all()
}

// The tabs keep a click on the selected one to themselves, so this hears it on its way to them.
fn listen_for_same_choice(panel: HTMLElement) {
  panel.on_click(click => {
    if click.target?.as<Element>()?.closest("[aria-selected=true]") is not none {
      choose(bench.experiment)
    }
  }, capture: true)
}

pub view Lessons() {
  <section class="lessons" on.mount={listen_for_same_choice(element)}>
    <tabs.Tabs
      id="experiments"
      aria-label="Experiments"
      items={Experiment.all}
      selected={bench.experiment}
      on.select={choose(value)}
    >
      view label(experiment) { {experiment.title} }
    </tabs.Tabs>
    <tabs.Panel id="experiments">{bench.experiment.lesson()}</tabs.Panel>
    <p class="changed" role="status">
      if @may_be_false { "You've changed this dish, so this may no longer be true." }
    </p>
  </section>
}
