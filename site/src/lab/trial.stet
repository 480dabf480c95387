// Twenty dishes beside twenty controls. Only their counts and small pictures are kept, since each
// can be grown again from its seed.
import ../rules/strain { Dye }
import ./census { Census, Tally }
import ./culture
import ./protocol { Protocol }
import ./scores { Score, Share, tray_size }

pub table Tray | label: Str | one: Str {
  dishes       | "Dishes"   | "Dish"
  controls     | "Controls" | "Control"
}

pub const turn_count = 2 * tray_size

// The trays take turns, from Dish 1 and Control 1 to Control 20.
pub type Turn = Int where 0 <= it < turn_count

pub fn tray_of(turn: Turn) -> Tray {
  if turn % 2 == 0 { :dishes } else { :controls }
}

pub fn turn_of(tray: Tray, place: Int) -> Turn { 2 * place + Int(tray) }

// A dish's number in its own tray, from 1.
pub fn number_of(turn: Turn) -> Int { turn / 2 + 1 }

pub fn name_of(turn: Turn) -> Text { "{tray_of(turn).one} {number_of(turn)}" }

pub data Outcome { counted: Census, picture: List<u8> = [] }

// `title` is its experiment's, and it `has_changes` if what it was given differs from that.
// `outcomes` has one for each turn that's finished.
pub data Trial {
  title: Text,
  has_changes: Bool = false,
  given: Protocol,
  luck: Size,
  outcomes: List<Frozen<Outcome>> = [],
} where outcomes.size <= turn_count

// What's grown in a turn, and its seed.
pub fn Trial.plan(self, turn: Turn) -> (Protocol, Int) {
  (if tray_of(turn) is :dishes { @given } else { @given.control() }, @luck * turn_count + turn)
}

pub proof fn controls_have_no_advantage(done: Trial, turn: Turn) {
  claim if done.plan(turn) returns (planned, seed) and planned.grow(seed) returns grown {
    if turn % 2 == 0 {
      identical(planned, done.given)
    } else {
      identical(planned, done.given.control()) and culture.is_level(grown.dish.tree.cells)
    }
  }
}

pub proof fn each_turn_has_its_own_seed(done: Trial, a: Turn, b: Turn) {
  claim if a != b { done.plan(a).1 != done.plan(b).1 }
}

pub fn Trial.is_complete(self) -> Bool { @outcomes.size == turn_count }

// Those of a tray's dishes that are finished.
pub fn Trial.counts(self, tray: Tray) -> List<Census> {
  claim every turn, outcome in @outcomes {
    if turn % 2 == Int(tray) {
      turn / 2 < result.size and identical(result[turn / 2], outcome.counted)
    }
  }

  claim every place in 0..result.size { 2 * place + Int(tray) < @outcomes.size }

  List.filled_by(
    (@outcomes.size + 1 - Int(tray)) / 2,
    place => @outcomes[turn_of(tray, place)].counted,
  )
}

// Each dish that has an edge counts once, however long that edge is.
pub fn Trial.mean_rate(self, tray: Tray) -> F64? {
  mean(@counts(tray).filter(Census.has_edge).map(counted => counted.mean_rate))
}

fn mean(numbers: [F64]) -> F64? {
  if numbers.is_empty() { none } else { numbers.sum() / F64(numbers.size) }
}

// How a color did in one tray. It has a percent of the edge for each dish, and `losses` counts
// those in which it had none.
pub data Standing { percents: List<F64>, mean: F64?, leads: Int, losses: Int }

pub fn Trial.standing(self, tray: Tray, dye: Dye) -> Standing {
  claim result.leads == @counts(tray).count(counted => is_led_by(counted.edge, dye))

  edges = @counts(tray).map(counted => counted.edge)
  percents = edges.map(edge => edge.percent(dye))
  Standing {
    mean: mean(percents),
    percents,
    leads: edges.count(edge => scores.leader(edge.counts) == Int(dye)),
    losses: edges.count(edge => edge.count_of(dye) == 0),
  }
}

spec fn is_led_by(edge: Tally, dye: Dye) -> Bool {
  edge.counts.get(Int(dye)) is some(own)
    and every rival, count in edge.counts { rival == Int(dye) or count < own }
}

// There's none until both trays are full.
pub fn Trial.score(self, dye: Dye) -> Score? {
  claim (result is none) == (@outcomes.size < 40)
  claim if result is some(score) {
    score.halves == scores.halves_of(@shares(:dishes, dye), @shares(:controls, dye))
  }

  if not @is_complete() { return none }
  Score.of(@shares(:dishes, dye), @shares(:controls, dye))
}

fn Trial.shares(self, tray: Tray, dye: Dye) -> List<Share> {
  claim result.size == @counts(tray).size
  claim every place, share in result {
    counts = @counts(tray)[place].edge.counts
    share.cells == counts[Int(dye)] and share.out_of == max(counts.sum(), 1)
  }

  @counts(tray).map(counted => share_of(counted.edge, dye))
}

fn share_of(edge: Tally, dye: Dye) -> Share {
  Share { cells: edge.count_of(dye), out_of: max(edge.total(), 1) }
}
