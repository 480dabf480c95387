// How often daughters mutate, and what that does to them. It never sees their color.
import random { Rng }
import ../rules/strain { Mutation }

pub table Frequency | label: Str | chance: F64 {
  off               | "None"     | 0.0
  rare              | "Rare"     | 0.001
  common            | "Common"   | 0.007
}

pub data Mutagen { frequency: Frequency = :rare, changes_rate: Bool = false }

// As in life, most mutations do nothing or do harm, and a few help.
const rate_changes = [-20, -10, -5, 0, 0, 0, 0, 0, 5, 12]

pub fn Mutagen.draw(self, edit luck: Rng) -> Mutation? {
  claim if result is some(change) and not @changes_rate { change.rate_change == 0 }

  if not luck.chance(@frequency.chance) { return none }
  turn = luck.between(14, 26)
  Mutation {
    turn: if luck.chance(0.5) { turn } else { -turn },
    lightness: luck.between(-7, 11),
    rate_change: if @changes_rate { rate_changes[luck.below(rate_changes.size)] } else { 0 },
  }
}
