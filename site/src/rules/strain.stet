// What a cell inherits from its parent.

pub const slowest = 50
pub const fastest = 200

// How often a strain divides, as a percentage of the usual rate.
pub type Rate = Int where slowest <= it <= fastest

// A hue is an angle in degrees on Oklab's color wheel.
pub table Dye | label: Str | hue: Int {
  coral       | "Coral"    | 20
  gold        | "Gold"     | 88
  mint        | "Mint"     | 162
  sky         | "Sky"      | 240
  violet      | "Violet"   | 312
}

// How far mutations have turned a strain's color from its dye, in degrees of hue and in percent of
// lightness.
pub data Shade { hue: Int = 0, lightness: Int = 0 }

// Only `rate` has any effect on growth.
pub data Strain { dye: Dye, rate: Rate = 100, shade: Shade = Shade {}, mutations: Size = 0 }

// A shade stays this near to its dye, so that a mutant still looks like one of the family.
const widest_turn = 45

pub data Mutation { turn: Int, lightness: Int, rate_change: Int }

// The strain that a daughter gets.
pub fn Strain.passed_on(self, mutation: Mutation?) -> Strain {
  claim result.dye == @dye
  claim (result == self) == (mutation is none)
  claim if mutation is some(change) {
    result.rate == max(slowest, min(@rate + change.rate_change, fastest))
  }

  change = mutation else return self
  turn = if (@shade.hue + change.turn).abs() > widest_turn { -change.turn } else { change.turn }
  Strain {
    dye: @dye,
    rate: (@rate + change.rate_change).clamp(slowest, fastest),
    shade: Shade { hue: @shade.hue + turn, lightness: change.lightness },
    mutations: @mutations + 1,
  }
}

test "a mutation turns back from the edge of its dye, and can't pass the fastest rate" {
  mother = Strain { dye: :sky, rate: 195, shade: Shade { hue: 40 }, mutations: 2 }
  expect mother.passed_on(Mutation { turn: 20, lightness: 5, rate_change: 12 })
    == Strain { dye: :sky, rate: 200, shade: Shade { hue: 20, lightness: 5 }, mutations: 3 }
}
