// Telling an advantage from luck. Nothing here is given a color, so nothing can depend on one.

pub const tray_size = 20

// A color's part of one dish's edge. With no edge, it's 0 out of 1.
pub data Share { cells: Int, out_of: Int } where out_of > 0

// This multiplies out, so that nothing is rounded.
fn Share.is_above(self, other: Share) -> Bool { @cells * other.out_of > other.cells * @out_of }

// It's kept in half points, so that it's a whole number.
pub data Score { halves: Int }

// Each dish is matched with each control. A higher share scores one, and a tie scores a half.
pub fn Score.of(dishes: [Share], controls: [Share]) -> Score {
  claim result.halves == halves_of(dishes, controls)

  Score { halves: dishes.sum(dish => controls.sum(control => halves_for(dish, control))) }
}

fn halves_for(dish: Share, control: Share) -> Int {
  if dish.is_above(control) { 2 } else if control.is_above(dish) { 0 } else { 1 }
}

pub spec fn halves_of(dishes: [Share], controls: [Share]) -> Int {
  dishes.sum(dish => controls.sum(control => halves_of_pair(dish, control)))
}

spec fn halves_of_pair(dish: Share, control: Share) -> Int {
  lead = dish.cells * control.out_of - control.cells * dish.out_of
  if lead > 0 { 2 } else if lead == 0 { 1 } else { 0 }
}

// The score leans toward neither tray: what one doesn't get of a pair, the other does.
pub proof fn favors_neither_tray(dishes: [Share], controls: [Share]) {
  claim halves_of(dishes, controls) + halves_of(controls, dishes) == 2 * dishes.size * controls.size

  if dishes.size > 0 {
    favors_neither_tray(dishes[1..], controls)
    one_more_dish(dishes, controls)
  }
}

proof fn one_more_dish(dishes: [Share], controls: [Share]) {
  require dishes.size > 0

  claim halves_of(controls, dishes) + controls.sum(control => halves_of_pair(dishes[0], control))
    == halves_of(controls, dishes[1..]) + 2 * controls.size

  if controls.size > 0 { one_more_dish(dishes, controls[1..]) }
}

pub const pair_count = tray_size * tray_size
pub const least_for_better = 310
pub const most_for_worse = 90

pub table Verdict | label: Str {
  better          | "did better than in the controls"
  worse           | "did worse"
  unclear         | "no clear difference"
}

pub fn Score.verdict(self) -> Verdict {
  claim (result is :better) == (@halves >= 620) and (result is :worse) == (@halves <= 180)

  if @halves >= 2 * least_for_better { return :better }
  if @halves <= 2 * most_for_worse { :worse } else { :unclear }
}

// The place of the count that's higher than every other. A tie has no leader.
pub fn leader(counts: [Int]) -> Size? {
  claim if result is some(place) { place < counts.size }
  claim every place, count in counts {
    (result == place) == every rival, other in counts { rival == place or other < count }
  }

  best = try counts.max()
  place = counts.find(best)
  if place == counts.find_last_where(count => count == best) { place } else { none }
}
