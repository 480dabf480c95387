// The things that can be put in a dish. An experiment is a list of them, so it can be run again.
import shading { Vec2 }
import ../rules/agar
import ../rules/lattice { Site }
import ../rules/mix { Mix }
import ./culture { Culture }
import ./plane

pub const wall_radius: F32 = 2.6

// A gate's gap is about three cells wide.
const gap_radius: F32 = 1.5

// This share of the sites under a drop get a founder.
const drop_density = 0.5

// What a round brush covers, from one point to another.
pub data Stroke { from: Vec2, to: Vec2, radius: F32 }

pub fn Stroke.dot(at: Vec2, radius: F32) -> Stroke { Stroke { from: at, to: at, radius } }

pub fn Stroke.sites(self) -> List<Site> { plane.sites_along(@from, @to, @radius) }

// Those that the brush didn't already cover as it set off.
fn Stroke.fresh_sites(self) -> List<Site> {
  @sites().filter(site => (plane.position(site) - @from).length() > @radius)
}

// A streak goes on from the end of a drop or another streak. A gate is a wall with a gap in its
// middle. A wipe leaves plain agar.
pub type Mark =
  | drop(Stroke, Mix)
  | streak(Stroke, Mix)
  | lone_cell(Site, Mix)
  | wall(Stroke)
  | gate(Stroke)
  | food(Stroke)
  | wipe(Stroke)

pub spec fn Mark.has_no_yeast_but(self, pipette: Mix) -> Bool {
  match self {
    :drop(_, used) | :streak(_, used) | :lone_cell(_, used) => used == pipette
    :wall(_) | :gate(_) | :food(_) | :wipe(_) => true
  }
}

pub fn Mark.apply(self, edit target: Culture) {
  claim before Culture.inoculate(_, _, used, _) { @has_no_yeast_but(used) }
  claim if self is :wall(_) | :gate(_) | :food(_) | :wipe(_) { Culture.inoculate never called }

  match self {
    :drop(stroke, pipette) => target.inoculate(stroke.sites(), pipette, drop_density)
    :streak(stroke, pipette) => target.inoculate(stroke.fresh_sites(), pipette, drop_density)
    :lone_cell(site, pipette) => target.inoculate([site], pipette, 1.0)
    :wall(stroke) => target.set_walls(stroke.sites(), true)
    :gate(stroke) => {
      // Any wall that's already there would block the gap.
      target.set_walls(
        Stroke.dot(stroke.from.mix(stroke.to, 0.5), stroke.radius * 2).sites(),
        false,
      )
      for wing in wings_of(stroke) { target.set_walls(wing.sites(), true) }
    }
    :food(stroke) => target.feed(stroke.sites(), agar.rich)
    :wipe(stroke) => {
      target.set_walls(stroke.sites(), false)
      target.feed(stroke.sites(), agar.plain)
    }
  }
}

// The walls on the two sides of a gate's gap.
pub fn wings_of(gate: Stroke) -> List<Stroke> {
  middle = gate.from.mix(gate.to, 0.5)
  to_post = (gate.to - gate.from).normalize_or_zero() * (gap_radius + gate.radius)
  [Stroke { ..gate, to: middle - to_post }, Stroke { ..gate, from: middle + to_post }]
}
