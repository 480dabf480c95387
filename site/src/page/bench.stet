// The dish that's on the bench, and how it was set up.
import router
import widgets/toasts
import ../lab/census { Census }
import ../lab/culture { Culture }
import ../lab/experiments { Experiment }
import ../lab/marks { Mark }
import ../lab/protocol { Protocol }
import ../lab/remix
import ../lab/trial { Trial }
import ./notebook
import ./pipette { Setting }
import ./tracer
import ./trials
import ./viewer

pub var experiment = Experiment.luck
pub var current = Culture(0)

// This goes up whenever a fresh dish replaces the current one.
pub var dish_number = 0

// The experiment's marks, and then those that the person has added.
var layout: List<Mark> = []
var has_own_marks = false

live set_up = Protocol { layout: @layout, mutating: pipette.mutating }

pub live has_changed_since_trial = trials.kept is some(kept) and kept.given != @set_up

// The lesson is beside a trial's dish too, while one is open.
pub live may_lesson_be_false = @experiment.is_changed_in(@set_up)
  or (viewer.is_away and trials.kept is some(kept) and @experiment.is_changed_in(kept.given))

live has_results = not notebook.earlier_runs.is_empty() or trials.kept is not none
live has_marks_or_results = @has_own_marks or @has_results
live has_own_setting = pipette.setting != Setting.of(@experiment)
pub live has_work = @has_marks_or_results or @has_own_setting

pub fn choose(chosen: Experiment) {
  setting = Setting.of(chosen)
  switch_to(chosen, setting)
  (@layout, @has_own_marks) = (chosen.layout(setting.contents), false)
  notebook.clear()
  trials.clear()
  pour()
}

// Repeats the whole layout with what's in the pipette. Earlier results no longer compare with it.
pub fn start_over() {
  if @has_marks_or_results { keep_for_undo("Started over with this mix.") }
  if not remix.has_one_recipe(@layout) {
    toasts.show(
      "The drops had different parts, so each kept its own colors and took only the growth rates.",
      duration: 10s,
    )
  }

  @layout = remix.of(@layout, pipette.contents)
  notebook.clear()
  trials.clear()
  pour()
}

// Repeats the whole layout with new luck, and keeps the last result to compare.
pub fn run_again() {
  viewer.go_back()
  notebook.turn_page()
  pour()
}

// Grows what "Run again" would pour, many times over and off the bench. Gives false if it's
// refused.
pub fn run_trial() -> Bool {
  if @set_up.dyes().is_empty() {
    toasts.show("A trial needs yeast. Dab some in the dish first.")
    return false
  }

  trials.start(Trial {
    title: @experiment.title,
    has_changes: @experiment.is_changed_in(@set_up),
    given: @set_up,
    luck: new_luck(),
  })

  true
}

fn pour() { put_on_bench(@set_up.pour(new_luck())) }

fn new_luck() -> Int { Random.below(1 << 40) }

fn put_on_bench(take next: Culture) {
  @current = next
  @dish_number += 1
  tracer.clear()
  notebook.record(@current.dish)
}

pub fn add(added: [Mark]) {
  @layout.extend(added)
  @has_own_marks = true
  for mark in added { mark.apply(edit @current) }
  notebook.record(@current.dish)
}

pub fn tick() { @current.tick(pipette.mutating) }

// ## Keeping a person's work

data Work {
  experiment: Experiment,
  setting: Setting,
  layout: List<Mark>,
  has_own_marks: Bool,
  grown: Culture,
  history: List<Census>,
  earlier_runs: List<Census>,
  trial: Trial?,
}

// Call this before replacing the layout and the results, so that they can be brought back.
fn switch_to(chosen: Experiment, setting: Setting) {
  if @has_marks_or_results or (@has_own_setting and setting != pipette.setting) {
    keep_for_undo("Your work in “{@experiment.title}” was cleared.")
  }

  @experiment = chosen
  pipette.load(setting)
}

fn keep_for_undo(notice: Text) {
  offer_undo(notice, Work {
    experiment: @experiment,
    setting: pipette.setting,
    layout: @layout,
    has_own_marks: @has_own_marks,
    grown: @current,
    history: notebook.history,
    earlier_runs: notebook.earlier_runs,
    trial: trials.kept,
  })
}

action offer_undo(notice: Text, cleared: Work) {
  overlap if running

  if not await toasts.show_with_button(notice, "Undo", duration: 30s) { return }
  if not has_only_started_over(cleared) { switch_to(cleared.experiment, cleared.setting) }
  (@layout, @has_own_marks) = (cleared.layout, cleared.has_own_marks)
  notebook.restore(cleared.history, cleared.earlier_runs)
  trials.restore(cleared.trial)
  put_on_bench(cleared.grown)
}

// Then going back to that work loses nothing, and needs no Undo of its own.
fn has_only_started_over(from: Work) -> Bool {
  (@experiment, pipette.setting) == (from.experiment, from.setting)
    and @layout == remix.of(from.layout, from.setting.contents)
    and not @has_results
}

task warn_before_leaving {
  run while @has_work or offer_undo.running or trials.is_offering_undo

  await router.ask_before_leaving("Leave, and lose your work?")
}
