// Sharing out a drop's founders by its parts.
import random { Rng }
import ../rules/mix { Mix }
import ../rules/strain { Dye, Strain }

// In these, a portion's exact share of `count` founders is `parts * count / total`.
spec fn is_near_its_share(given: Int, parts: Int, count: Int, total: Int) -> Bool {
  (given * total - parts * count).abs() < total
}

spec fn is_rounded_up(given: Int, parts: Int, count: Int, total: Int) -> Bool {
  given * total > parts * count
}

spec fn loss(parts: Int, count: Int, total: Int) -> Int { (parts * count) % max(total, 1) }

spec fn count_of(kinds: [Strain], dye: Dye) -> Int { kinds.count(kind => kind.dye == dye) }

// Each color is less than one cell from its exact share, and none was rounded up ahead of one that
// lost more.
pub spec fn is_measured(kinds: [Strain], pipette: Mix) -> Bool {
  (count, total) = (kinds.size, pipette.total())
  every a in pipette.portions {
    is_near_its_share(count_of(kinds, a.dye), a.parts, count, total)
      and every b in pipette.portions {
        if is_rounded_up(count_of(kinds, a.dye), a.parts, count, total)
            and not is_rounded_up(count_of(kinds, b.dye), b.parts, count, total) {
          loss(a.parts, count, total) >= loss(b.parts, count, total)
        }
      }
  }
}

// The strains of this many founders, in a random order.
pub fn out(pipette: Mix, count: Size, edit luck: Rng) -> List<Strain> {
  proved require pipette.total() > 0

  claim result.size == count
  claim every kind in result { pipette.has_parts_of(kind) }
  claim if pipette.lists_each_color_once() { is_measured(result, pipette) }

  // Ties in the rounding go by the order of the portions, so that has to be left to chance.
  var shaken = pipette
  luck.shuffle(edit shaken.portions)
  proof permutation_sum(shaken.portions, pipette.portions, portion => portion.parts)
  var kinds = strains(shaken, count)
  spec in_order = kinds
  luck.shuffle(edit kinds)
  prove every dye: Dye { count_of(kinds, dye) == count_of(in_order, dye) }
  kinds
}

// The same, portion by portion.
fn strains(pipette: Mix, count: Size) -> List<Strain> {
  proved require pipette.total() > 0

  claim result.size == count
  claim every kind in result { pipette.has_parts_of(kind) }
  claim if pipette.lists_each_color_once() { is_measured(result, pipette) }

  var kinds = List<Strain>()
  given = shares(pipette, count)
  for place, share in given {
    invariant kinds.size == given[..place].sum()
    invariant if pipette.lists_each_color_once() {
      every other, portion in pipette.portions {
        count_of(kinds, portion.dye) == (if other < place { given[other] } else { 0 })
      }
    }

    kinds.grow_by(share, pipette.portions[place].strain())
  }

  kinds
}

// How many of this many founders each portion gets. Where portions lose the same in the rounding,
// the earlier one gets a founder that's left over.
fn shares(pipette: Mix, count: Size) -> List<Size> {
  proved require pipette.total() > 0

  claim result.size == pipette.portions.size and result.sum() == count
  claim every place, portion in pipette.portions {
    is_near_its_share(result[place], portion.parts, count, pipette.total())
  }

  claim every i, a in pipette.portions {
    every j, b in pipette.portions {
      if is_rounded_up(result[i], a.parts, count, pipette.total())
          and not is_rounded_up(result[j], b.parts, count, pipette.total()) {
        loss(a.parts, count, pipette.total()) >= loss(b.parts, count, pipette.total())
      }
    }
  }

  // A portion is `lost / total` of a cell short of its exact share.
  total = pipette.total()
  var given = List<Size>(), lost = List<Int>()
  for place, portion in pipette.portions {
    invariant given.size == place and lost.size == place
    invariant given.sum() * total + lost.sum()
      == pipette.portions[..place].sum(portion => portion.parts) * count
    invariant every k in 0..place {
      0 <= lost[k] < total
        and lost[k] == loss(pipette.portions[k].parts, count, total)
        and given[k] * total + lost[k] == pipette.portions[k].parts * count
    }

    given.push(portion.parts * count / total)
    lost.push(portion.parts * count % total)
  }

  // One that's been rounded up has lost less than nothing, so it's never picked twice.
  spec at_first = lost
  left_over = count - given.sum()
  for done in 0..left_over {
    invariant given.size == pipette.portions.size and lost.size == given.size
    invariant given.sum() == count - left_over + done and lost.sum() == (left_over - done) * total
    invariant every k, portion in pipette.portions {
      given[k] * total + lost[k] == portion.parts * count
    }

    invariant every k, now in lost {
      now == at_first[k] or (now == at_first[k] - total and at_first[k] > 0)
    }

    invariant every i, a in lost {
      every j, b in lost {
        if a < 0 <= b { at_first[i] >= at_first[j] }
      }
    }

    place = place_of_most(lost)
    given[place] += 1
    lost[place] -= total
  }

  given
}

fn place_of_most(amounts: [Int]) -> Size {
  claim if amounts.size > 0 { result < amounts.size }
  claim every amount in amounts { amount <= amounts[result] }

  var most = 0
  for place, amount in amounts {
    if amount > amounts[most] { most = place }
  }

  most
}
