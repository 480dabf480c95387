// Sharing out a drop's founders by its parts.
import ./mix { Mix }
import ./strain { Strain }

// The strains of this many founders, portion by portion.
pub fn strains(pipette: Mix, count: Size) -> List<Strain> {
  proved require pipette.total() > 0

  var kinds = List<Strain>()
  for place, share in shares(pipette, count) { kinds.grow_by(share, pipette.portions[place].strain()) }
  kinds
}

// How many of this many founders each portion gets. Where portions lose the same in the rounding,
// the earlier one gets a founder that's left over.
fn shares(pipette: Mix, count: Size) -> List<Size> {
  proved require pipette.total() > 0

  total = pipette.total()
  var given: List<Size> = pipette.portions.map(portion => portion.parts * count / total)
  var lost = pipette.portions.map(portion => portion.parts * count % total)
  for _ in 0..count - given.sum() {
    place = place_of_most(lost)
    given[place] += 1
    lost[place] -= total
  }

  given
}

fn place_of_most(amounts: [Int]) -> Size {
  var most = 0
  for place, amount in amounts {
    if amount > amounts[most] { most = place }
  }

  most
}
