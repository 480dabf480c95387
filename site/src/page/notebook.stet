// What has been measured of the dish so far.
import ../lab/census { Census }
import ../rules/dish { Dish }

pub var latest = Census {}

// The edge at each count of this run.
pub var history: List<Census> = []

// How the earlier runs of this layout ended, newest first.
pub var earlier_runs: List<Census> = []

pub fn record(plate: Dish) {
  @latest = Census.of(plate)
  if @history.last()?.clock == @latest.clock { _ = @history.pop() }
  if @latest.has_edge() { @history.push(@latest) }
}

pub fn turn_page() {
  if @latest.clock > 0 { @earlier_runs.insert(0, @latest) }
  @history = []
}

pub fn clear() { restore([], []) }

pub fn restore(take counts: List<Census>, take outcomes: List<Census>) {
  (@history, @earlier_runs) = (counts, outcomes)
}
