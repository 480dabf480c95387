// What a cell inherits from its parent.

pub const slowest = 50
pub const fastest = 200

// How often a strain divides, as a percentage of the usual rate.
pub type Rate = Int where slowest <= it <= fastest

// A hue is an angle in degrees on Oklab's color wheel.
pub table Dye | label: Str | hue: Int {
  coral       | "Coral"    | 20
  gold        | "Gold"     | 88
  mint        | "Mint"     | 162
  sky         | "Sky"      | 240
  violet      | "Violet"   | 312
}

// How far mutations have turned a strain's color from its dye, in degrees of hue and in percent of
// lightness.
pub data Shade { hue: Int = 0, lightness: Int = 0 }

// Only `rate` has any effect on growth.
pub data Strain { dye: Dye, rate: Rate = 100, shade: Shade = Shade {}, mutations: Size = 0 }
