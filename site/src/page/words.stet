// The sentences that describe cells and their kinship.
import ../lab/ancestry { Trace }
import ../lab/census { Census }
import ../lab/culture
import ../rules/pedigree { Cell }
import ../rules/strain { Dye, Strain }

pub const letters = ["A", "B"]

pub fn hour_of(tick: Int) -> Int { tick / culture.ticks_per_hour }

pub fn strain_name(kind: Strain) -> Text {
  pace = match kind.rate {
    100 => ""
    0..=99 => ", {100 - kind.rate}% slower"
    else => ", {kind.rate - 100}% faster"
  }

  changes = if kind.mutations == 0 {
    ""
  } else {
    " with {kind.mutations.with_noun("mutation", "mutations")}"
  }

  "{kind.dye.label}{changes}{pace}"
}

pub fn origin(cell: Cell) -> Text {
  "{if cell.parent is none { "dabbed" } else { "born" }} in hour {hour_of(cell.born)}"
}

fn generations(line: [Cell]) -> Text { (line.size - 1).with_noun("generation", "generations") }

pub fn kinship(traced: Trace) -> Text {
  match traced.branches {
    [] => "Touch any cell to draw its ancestry back to its drop."
    [[_]] => "This cell is a founder. Touch another to see if their lines meet."
    [line] => "Its line goes back {generations(line)} to a founder. Touch another cell to see where their lines meet."
    [a, b, ..] => {
      meeting = traced.meeting
        else return "Their lines never meet in this dish. They go back to different founders."
      "Their most recent common ancestor was {origin(meeting)}. That's {generations(a)} before A and {b.size - 1} before B."
    }
  }
}

pub fn survivors(counted: Census) -> Text {
  if counted.founders == 0 { return "There's no yeast in the dish yet." }
  verb = if counted.families == 1 { "has" } else { "have" }
  "Of {counted.founders.with_noun("founder", "founders")}, {counted.families.with_commas()} still {verb} family at the edge."
}

pub fn shares(counted: Census) -> Text {
  Dye.all.map(dye => "{dye.label} {counted.edge.percent(dye).to_fixed(0)}%").join(", ")
}
