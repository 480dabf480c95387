// The panel that chooses an experiment, and says what to look for in it.
import widgets/tabs
import ../lab/experiments { Experiment }
import ./bench
import ./hand

pub view Lessons() {
  <section class="lessons">
    <tabs.Tabs
      id="experiments"
      aria-label="Experiments"
      items={Experiment.all}
      selected={bench.experiment}
      on.select={
        bench.choose(value)
        hand.show_all()
      }
    >
      view label(experiment) { {experiment.title} }
    </tabs.Tabs>
    <tabs.Panel id="experiments">{bench.experiment.lesson()}</tabs.Panel>
  </section>
}
