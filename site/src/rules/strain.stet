// What a cell inherits from its parent.

pub const slowest = 50
pub const fastest = 200

// How often a strain divides, as a percentage of the usual rate.
pub type Rate = Int where slowest <= it <= fastest

// A hue is an angle in degrees on Oklab's color wheel.
pub table Dye | label: Str | hue: Int {
  coral       | "Coral"    | 20
  gold        | "Gold"     | 88
  mint        | "Mint"     | 162
  sky         | "Sky"      | 240
  violet      | "Violet"   | 312
}

// A shade stays this near to its dye, so that a mutant still looks like one of the family.
pub const widest_turn = 30

// How far mutations have turned a strain's color from its dye, in degrees of hue and in percent of
// lightness.
pub data Shade { hue: Int = 0, lightness: Int = 0 } where hue.abs() <= widest_turn

// The angle between two hues, the short way round.
spec fn hues_apart(a: Int, b: Int) -> Int { min((a - b).floor_mod(360), (b - a).floor_mod(360)) }

// A mutant never looks more like another color than like the one that it's counted with.
pub proof fn every_shade_is_nearest_its_own_dye(own: Dye, shade: Shade, other: Dye) {
  require other != own

  claim hues_apart(own.hue + shade.hue, own.hue) <= 30
  claim hues_apart(own.hue + shade.hue, own.hue) < hues_apart(own.hue + shade.hue, other.hue)
}

// Only `rate` has any effect on growth.
pub data Strain { dye: Dye, rate: Rate = 100, shade: Shade = Shade {}, mutations: Size = 0 }

pub data Mutation { turn: Int, lightness: Int, rate_change: Int } where 14 <= turn.abs() <= 26

// The strain that a daughter gets.
pub fn Strain.passed_on(self, mutation: Mutation?) -> Strain {
  claim result.dye == @dye
  claim (result == self) == (mutation is none)
  claim if mutation is some(change) {
    result.rate == max(slowest, min(@rate + change.rate_change, fastest))
  }

  // The limit may reverse a turn, but never shortens it.
  claim if mutation is some(change) { (result.shade.hue - @shade.hue).abs() == change.turn.abs() }

  change = mutation else return self
  turn = if (@shade.hue + change.turn).abs() > widest_turn { -change.turn } else { change.turn }
  Strain {
    dye: @dye,
    rate: (@rate + change.rate_change).clamp(slowest, fastest),
    shade: Shade { hue: @shade.hue + turn, lightness: change.lightness },
    mutations: @mutations + 1,
  }
}

test "a mutation turns back from the edge of its dye, and can't pass the fastest rate" {
  mother = Strain { dye: :sky, rate: 195, shade: Shade { hue: 28 }, mutations: 2 }
  expect mother.passed_on(Mutation { turn: 20, lightness: 5, rate_change: 12 })
    == Strain { dye: :sky, rate: 200, shade: Shade { hue: 8, lightness: 5 }, mutations: 3 }
}
