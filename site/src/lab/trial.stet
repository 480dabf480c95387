// Twenty dishes beside twenty controls. Only their counts and small pictures are kept, since each
// can be grown again from its seed.
import ../rules/strain { Dye }
import ./census { Census, Tally }
import ./protocol { Protocol }
import ./scores { Score, Share, tray_size }

pub table Tray | label: Str | one: Str {
  dishes       | "Dishes"   | "Dish"
  controls     | "Controls" | "Control"
}

pub const turn_count = 2 * tray_size

// The trays take turns, from Dish 1 and Control 1 to Control 20.
pub type Turn = Int where 0 <= it < turn_count

pub fn tray_of(turn: Turn) -> Tray {
  if turn % 2 == 0 { :dishes } else { :controls }
}

pub fn turn_of(tray: Tray, place: Int) -> Turn { 2 * place + Int(tray) }
pub fn name_of(turn: Turn) -> Text { "{tray_of(turn).one} {turn / 2 + 1}" }

pub data Outcome { counted: Census, picture: List<u8> = [] }

// `outcomes` has one for each turn that's finished.
pub data Trial { title: Text, given: Protocol, luck: Int, outcomes: List<Frozen<Outcome>> = [] }
  where outcomes.size <= turn_count

// What's grown in a turn, and its seed.
pub fn Trial.plan(self, turn: Turn) -> (Protocol, Int) {
  (if tray_of(turn) is :dishes { @given } else { @given.control() }, @luck * turn_count + turn)
}

pub fn Trial.is_complete(self) -> Bool { @outcomes.size == turn_count }

// Those of a tray's dishes that are finished.
pub fn Trial.counts(self, tray: Tray) -> List<Census> {
  List.filled_by(
    (@outcomes.size + 1 - Int(tray)) / 2,
    place => @outcomes[turn_of(tray, place)].counted,
  )
}

// Each dish that has an edge counts once, however long that edge is.
pub fn Trial.mean_rate(self, tray: Tray) -> F64? {
  mean(@counts(tray).filter(counted => counted.edge.total() > 0).map(counted => counted.mean_rate))
}

fn mean(numbers: [F64]) -> F64? {
  if numbers.is_empty() { none } else { numbers.sum() / F64(numbers.size) }
}

// How a color did in one tray. It has a percent of the edge for each dish, and `losses` counts
// those in which it had none.
pub data Standing { percents: List<F64>, mean: F64?, leads: Int, losses: Int }

pub fn Trial.standing(self, tray: Tray, dye: Dye) -> Standing {
  edges = @counts(tray).map(counted => counted.edge)
  percents = edges.map(edge => edge.percent(dye))
  Standing {
    mean: mean(percents),
    percents,
    leads: edges.count(edge => scores.leader(edge.counts) == Int(dye)),
    losses: edges.count(edge => edge.counts[Int(dye)] == 0),
  }
}

// There's none until both trays are full.
pub fn Trial.score(self, dye: Dye) -> Score? {
  if not @is_complete() { return none }
  Score.of(@shares(:dishes, dye), @shares(:controls, dye))
}

fn Trial.shares(self, tray: Tray, dye: Dye) -> List<Share> {
  @counts(tray).map(counted => share_of(counted.edge, dye))
}

fn share_of(edge: Tally, dye: Dye) -> Share {
  Share { cells: edge.counts[Int(dye)], out_of: max(edge.total(), 1) }
}
