// The three ways to replace the student's work: choosing an experiment, starting over and Undo.
// Each offers an Undo of its own if it would lose anything.
import router
import widgets/toasts
import ../lab/census { Census }
import ../lab/culture { Culture }
import ../lab/experiments { Experiment }
import ../lab/remix
import ../lab/trial { Trial }
import ./bench { Design }
import ./notebook
import ./pipette { Setting }
import ./trials

// All that an Undo brings back.
data Work {
  design: Design,
  setting: Setting,
  grown: Culture,
  history: List<Census>,
  earlier_runs: List<Census>,
  trial: Trial?,
}

// There's work just if going back to the experiment as it comes would lose some.
pub live has_any = would_lose_work(Setting.of(bench.experiment))

// Whether anything of the student's would go, if the dish were replaced and the pipette were set
// like this.
fn would_lose_work(next: Setting, can_remake_marks: Bool = false) -> Bool {
  loses_marks = bench.design.has_own_marks and not can_remake_marks
  loses_results = not notebook.earlier_runs.is_empty() or trials.kept is not none
  loses_setting = pipette.setting != Setting.of(bench.experiment) and pipette.setting != next
  loses_marks or loses_results or loses_setting
}

pub fn choose(chosen: Experiment) {
  setting = Setting.of(chosen)
  if would_lose_work(setting) { offer_undo(cleared_notice(), Work.now()) }
  pipette.load(setting)
  pour_afresh(Design { experiment: chosen, layout: chosen.layout(setting.contents) })
}

// Repeats the whole layout with what's in the pipette.
pub fn start_over() {
  if would_lose_work(pipette.setting) { offer_undo("Started over with this mix.", Work.now()) }
  if not remix.has_one_recipe(bench.design.layout) {
    toasts.show(
      "The drops had different parts, so each kept its own colors and took only the growth rates.",
      duration: 10s,
    )
  }

  pour_afresh(Design { ..bench.design, layout: remix.of(bench.design.layout, pipette.contents) })
}

// The earlier results and the trial don't compare with another design.
fn pour_afresh(take next: Design) {
  notebook.clear()
  trials.clear()
  bench.pour(next)
}

fn undo(take earlier: Work) {
  if would_lose_work(earlier.setting, can_remake_marks: earlier.starts_over_as_this_dish()) {
    offer_undo(cleared_notice(), Work.now())
  }

  pipette.load(earlier.setting)
  notebook.restore(earlier.history, earlier.earlier_runs)
  trials.restore(earlier.trial)
  bench.restore(earlier.design, earlier.grown)
}

action offer_undo(notice: Text, replaced: Work) {
  overlap if running

  if await toasts.show_with_button(notice, "Undo", duration: 30s) { undo(replaced) }
}

fn cleared_notice() -> Text { "Your work in “{bench.experiment.title}” was cleared." }

fn Work.now() -> Work {
  Work {
    design: bench.design,
    setting: pipette.setting,
    grown: bench.current,
    history: notebook.history,
    earlier_runs: notebook.earlier_runs,
    trial: trials.kept,
  }
}

// Whether starting over from this work would set up just what's on the bench.
fn Work.starts_over_as_this_dish(self) -> Bool {
  (@design.experiment, @setting) == (bench.experiment, pipette.setting)
    and remix.of(@design.layout, @setting.contents) == bench.design.layout
}

task warn_before_leaving {
  run while @has_any or offer_undo.running or trials.is_offering_undo

  await router.ask_before_leaving("Leave, and lose your work?")
}
