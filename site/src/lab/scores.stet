// Telling an advantage from luck. Nothing here is given a color, so nothing can depend on one.

pub const tray_size = 20

// A color's part of one dish's edge. With no edge, it's 0 out of 1.
pub data Share { cells: Int, out_of: Int } where out_of > 0

// This multiplies out, so that nothing is rounded.
fn Share.is_above(self, other: Share) -> Bool { @cells * other.out_of > other.cells * @out_of }

// It's kept in half points, so that it's a whole number.
pub data Score { halves: Int }

// Each dish is matched with each control. A higher share scores one, and a tie scores a half.
pub fn Score.of(dishes: [Share], controls: [Share]) -> Score {
  Score { halves: dishes.sum(dish => controls.sum(control => halves_for(dish, control))) }
}

fn halves_for(dish: Share, control: Share) -> Int {
  if dish.is_above(control) { 2 } else if control.is_above(dish) { 0 } else { 1 }
}

pub const pair_count = tray_size * tray_size
pub const least_for_better = 310
pub const most_for_worse = 90

pub table Verdict | label: Str {
  better          | "did better than in the controls"
  worse           | "did worse"
  unclear         | "no clear difference"
}

pub fn Score.verdict(self) -> Verdict {
  if @halves >= 2 * least_for_better { return :better }
  if @halves <= 2 * most_for_worse { :worse } else { :unclear }
}

// The place of the count that's higher than every other. A tie has no leader.
pub fn leader(counts: [Int]) -> Size? {
  counts.find_where(count => counts.count(other => other >= count) == 1)
}
