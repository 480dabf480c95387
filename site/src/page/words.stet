// The sentences that describe cells and their kinship.
import ../lab/ancestry { Trace }
import ../lab/census { Census }
import ../lab/culture
import ../lab/scores { Score }
import ../lab/trial { Tray, Trial, Turn }
import ../rules/pedigree { Cell }
import ../rules/strain { Dye, Rate, Strain }

pub const letters = ["A", "B"]

pub fn hour_of(tick: Int) -> Int { tick / culture.ticks_per_hour }

pub fn strain_name(kind: Strain) -> Text {
  pace = match kind.rate {
    100 => ""
    0..=99 => ", {100 - kind.rate}% slower"
    else => ", {kind.rate - 100}% faster"
  }

  changes = if kind.mutations == 0 {
    ""
  } else {
    " with {kind.mutations.with_noun("mutation", "mutations")}"
  }

  "{kind.dye.label}{changes}{pace}"
}

pub fn origin(cell: Cell) -> Text {
  "{if cell.parent is none { "dabbed" } else { "born" }} in hour {hour_of(cell.born)}"
}

fn generations(line: [Cell]) -> Text { (line.size - 1).with_noun("generation", "generations") }

pub fn kinship(traced: Trace) -> Text {
  match traced.branches {
    [] => "Touch any cell to draw its ancestry back to its drop."
    [[_]] => "This cell is a founder. Touch another to see if their lines meet."
    [line] => "Its line goes back {generations(line)} to a founder. Touch another cell to see where their lines meet."
    [a, b, ..] => {
      meeting = traced.meeting
        else return "Their lines never meet in this dish. They go back to different founders."
      "Their most recent common ancestor was {origin(meeting)}. That's {generations(a)} before A and {b.size - 1} before B."
    }
  }
}

pub fn survivors(counted: Census) -> Text {
  founders = counted.founders.total()
  if founders == 0 { return "There's no yeast in the dish yet." }
  verb = if counted.families == 1 { "has" } else { "have" }
  "Of {founders.with_noun("founder", "founders")}, {counted.families.with_commas()} still {verb} family at the edge."
}

pub fn shares(counted: Census) -> Text {
  Dye.all.map(dye => "{dye.label} {counted.edge.percent(dye).to_fixed(0)}%").join(", ")
}

pub fn mean_rate(rate: F64) -> Text { "The edge's mean growth rate is {rate.to_fixed(0)}%." }

// ## Trials

pub fn stage_of(shown: Trial, is_running: Bool) -> Str {
  if shown.is_complete() { "finished" } else if is_running { "running" } else { "stopped" }
}

pub fn progress(shown: Trial, is_running: Bool) -> Text {
  dishes = shown.counts(:dishes).size.with_noun("dish", "dishes")
  controls = shown.counts(:controls).size.with_noun("control", "controls")
  if shown.is_complete() { return "Finished: {dishes} and {controls}." }
  if is_running {
    "Growing: {dishes} and {controls} so far."
  } else {
    "Stopped after {dishes} and {controls}."
  }
}

pub fn pace_of(shown: Trial, tray: Tray) -> Text {
  if shown.counts(tray).is_empty() { return "None has finished." }
  rate = shown.mean_rate(tray) else return "No mean growth rate, since none has an edge."
  mean_rate(rate)
}

pub fn label_of(turn: Turn, counted: Census) -> Text {
  "{trial.name_of(turn)}{if counted.has_edge() { "" } else { ": Walled in" }}"
}

pub fn rates(used: [Rate]) -> Text {
  "{if used.size == 1 { "rate" } else { "rates" }} {used.map(rate => "{rate}%").join(", ")}"
}

pub fn dots(tray: Tray, percents: [F64]) -> Text {
  if percents.is_empty() { return "{tray.label}: none has finished" }
  "{tray.label}: {percents.map(percent => "{percent.to_fixed(0)}%").join(", ")}"
}

pub fn score(scored: Score) -> Text {
  "score {scored.halves / 2}{if scored.halves % 2 == 1 { ".5" } else { "" }} of {scores.pair_count}"
}
