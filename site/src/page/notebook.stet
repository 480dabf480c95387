// What has been measured of the dish so far.
import ../lab/census { Census }
import ../rules/dish { Dish }

pub var latest = Census {}

// The edge at each count of this run.
pub var history: List<Census> = []

pub fn record(plate: Dish) {
  @latest = Census.of(plate)
  if @history.last()?.clock == @latest.clock { _ = @history.pop() }
  if @latest.edge.total() > 0 { @history.push(@latest) }
}

pub fn turn_page() { @history = [] }
