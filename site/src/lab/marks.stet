// The things that can be put in a dish. An experiment is a list of them, so it can be run again.
import shading { Vec2 }
import ../rules/agar
import ../rules/dish { Dish }
import ../rules/lattice { Site }
import ../rules/mix { Mix }
import ./culture { Culture }
import ./cuts
import ./plane

pub const wall_radius: F32 = 2.6

// A gate's gap is about three cells wide.
pub const gap_radius: F32 = 1.5

// The way through a gate has to be clear for this far on each side.
const approach: F32 = 8

// This share of the sites under a drop get a founder.
const drop_density = 0.5

// What a round brush covers, from one point to another.
pub data Stroke { from: Vec2, to: Vec2, radius: F32 }

pub fn Stroke.dot(at: Vec2, radius: F32) -> Stroke { Stroke { from: at, to: at, radius } }

pub fn Stroke.length(self) -> F32 { (@to - @from).length() }

pub fn Stroke.sites(self) -> List<Site> { plane.sites_along(@from, @to, @radius) }

// Those that the brush didn't already cover as it set off.
fn Stroke.fresh_sites(self) -> List<Site> {
  @sites().filter(site => (plane.position(site) - @from).length() > @radius)
}

// A streak is one piece of a drag, and each but the first `goes_on` from the one before. A gate is
// a wall with a gap in its middle, and a cut is a gap through whatever wall is at a point. A wipe
// leaves plain agar.
pub type Mark =
  | drop(Stroke, Mix)
  | streak(Stroke, Mix, goes_on: Bool)
  | lone_cell(Site, Mix)
  | wall(Stroke)
  | gate(Stroke)
  | cut(Vec2)
  | food(Stroke)
  | wipe(Stroke)

pub spec fn Mark.has_no_yeast_but(self, pipette: Mix) -> Bool {
  match self {
    :drop(_, used) | :streak(_, used, _) | :lone_cell(_, used) => used == pipette
    :wall(_) | :gate(_) | :cut(_) | :food(_) | :wipe(_) => true
  }
}

pub fn Mark.yeast(self) -> Mix? {
  claim every pipette: Mix {
    @has_no_yeast_but(pipette) == (result is none or result == pipette)
  }

  match self {
    :drop(_, used) | :streak(_, used, _) | :lone_cell(_, used) => used
    :wall(_) | :gate(_) | :cut(_) | :food(_) | :wipe(_) => none
  }
}

// The same mark in the same place, with other yeast if it has any.
pub fn Mark.with_yeast(self, pipette: Mix) -> Mark {
  match self {
    :drop(stroke, _) => :drop(stroke, pipette)
    :streak(stroke, _, goes_on) => :streak(stroke, pipette, goes_on)
    :lone_cell(site, _) => :lone_cell(site, pipette)
    :wall(_) | :gate(_) | :cut(_) | :food(_) | :wipe(_) => self
  }
}

pub fn Mark.apply(self, edit target: Culture) {
  claim before Culture.inoculate(_, _, used, _) { @has_no_yeast_but(used) }
  claim before Culture.streak(_, _, used, _) {
    self is :streak(_, _, _) and @has_no_yeast_but(used)
  }

  claim if self is not :drop(_, _) | :lone_cell(_, _) { Culture.inoculate never called }
  claim if self is :drop(_, _) | :lone_cell(_, _) { Culture.inoculate.calls.size == 1 }

  // A cut only takes wall away.
  claim before Culture.set_walls(_, _, is_wall) { not (is_wall and self is :cut(_)) }
  claim if self is :cut(_) { Culture.feed never called }

  match self {
    :drop(stroke, pipette) => target.inoculate(stroke.sites(), pipette, drop_density)
    :streak(stroke, pipette, goes_on) => {
      sites = if goes_on { stroke.fresh_sites() } else { stroke.sites() }
      target.streak(sites, pipette, drop_density)
    }
    :lone_cell(site, pipette) => target.inoculate([site], pipette, 1.0)
    :wall(stroke) => target.set_walls(stroke.sites(), true)
    :gate(stroke) => {
      target.set_walls(clearing_of(stroke).sites(), false)
      for wing in wings_of(stroke) { target.set_walls(wing.sites(), true) }
    }
    :cut(at) => target.set_walls(cuts.through(target.dish, at).flat_map(Stroke.sites), false)
    :food(stroke) => target.feed(stroke.sites(), agar.rich)
    :wipe(stroke) => {
      target.set_walls(stroke.sites(), false)
      target.feed(stroke.sites(), agar.plain)
    }
  }
}

// A gate takes away any wall that's this near its middle, which would block the gap.
fn clearing_of(gate: Stroke) -> Stroke { Stroke.dot(gate.from.mix(gate.to, 0.5), gate.radius * 2) }

// Whether a gate would leave a wall on the straight way through its gap.
pub fn is_blocked(gate: Stroke, plate: Dish) -> Bool {
  clearing = clearing_of(gate)
  (cleared, along) = (clearing.sites(), (gate.to - gate.from).normalize_or_zero())
  plane.sites_around(clearing.from, approach).any(site => {
    plate.ground[site] is :wall
      and (plane.position(site) - clearing.from).dot(along).abs() < gap_radius
      and not cleared.has(site)
  })
}

// The walls on the two sides of a gate's gap.
pub fn wings_of(gate: Stroke) -> List<Stroke> {
  middle = gate.from.mix(gate.to, 0.5)
  to_post = (gate.to - gate.from).normalize_or_zero() * (gap_radius + gate.radius)
  [Stroke { ..gate, to: middle - to_post }, Stroke { ..gate, from: middle + to_post }]
}
