// The things that can be put in a dish. An experiment is a list of them, so it can be run again.
import shading { Vec2 }
import ../rules/agar
import ../rules/dish { Dish }
import ../rules/lattice { Site }
import ../rules/mix { Mix }
import ./culture { Culture }
import ./cuts
import ./gates
import ./strokes { Stroke }

// This share of the sites under a drop get a founder.
const drop_density = 0.5

// A streak is one piece of a drag, and each but the first `goes_on` from the one before. A gate is
// a wall with a gap in its middle, and a cut is a gap through whatever wall is at a point. A wipe
// leaves plain agar.
pub type Mark =
  | drop(Stroke, Mix)
  | streak(Stroke, Mix, goes_on: Bool)
  | lone_cell(Site, Mix)
  | wall(Stroke)
  | gate(Stroke)
  | cut(Vec2)
  | food(Stroke)
  | wipe(Stroke)

pub spec fn Mark.has_no_yeast_but(self, pipette: Mix) -> Bool {
  match self {
    :drop(_, used) | :streak(_, used, _) | :lone_cell(_, used) => used == pipette
    :wall(_) | :gate(_) | :cut(_) | :food(_) | :wipe(_) => true
  }
}

pub fn Mark.yeast(self) -> Mix? {
  claim every pipette: Mix {
    @has_no_yeast_but(pipette) == (result is none or result == pipette)
  }

  match self {
    :drop(_, used) | :streak(_, used, _) | :lone_cell(_, used) => used
    :wall(_) | :gate(_) | :cut(_) | :food(_) | :wipe(_) => none
  }
}

// The same mark in the same place, with other yeast if it has any.
pub fn Mark.with_yeast(self, pipette: Mix) -> Mark {
  match self {
    :drop(stroke, _) => :drop(stroke, pipette)
    :streak(stroke, _, goes_on) => :streak(stroke, pipette, goes_on)
    :lone_cell(site, _) => :lone_cell(site, pipette)
    :wall(_) | :gate(_) | :cut(_) | :food(_) | :wipe(_) => self
  }
}

pub fn Mark.apply(self, edit target: Culture) {
  claim before Culture.inoculate(_, _, used, _) { @has_no_yeast_but(used) }
  claim before Culture.streak(_, _, used, _) {
    self is :streak(_, _, _) and @has_no_yeast_but(used)
  }

  claim if self is not :drop(_, _) | :lone_cell(_, _) { Culture.inoculate never called }
  claim if self is :drop(_, _) | :lone_cell(_, _) { Culture.inoculate.calls.size == 1 }

  // A cut only takes wall away.
  claim before Culture.set_walls(_, _, is_wall) { not (is_wall and self is :cut(_)) }
  claim if self is :cut(_) { Culture.feed never called }

  match self {
    :drop(stroke, pipette) => target.inoculate(stroke.sites(), pipette, drop_density)
    :streak(stroke, pipette, goes_on) => {
      sites = if goes_on { stroke.fresh_sites() } else { stroke.sites() }
      target.streak(sites, pipette, drop_density)
    }
    :lone_cell(site, pipette) => target.inoculate([site], pipette, 1.0)
    :wall(stroke) => target.set_walls(stroke.sites(), true)
    :gate(stroke) => {
      target.set_walls(gates.clearing_of(stroke).sites(), false)
      for wing in gates.wings_of(stroke) { target.set_walls(wing.sites(), true) }
    }
    :cut(at) => target.set_walls(cuts.through(target.dish, at).flat_map(Stroke.sites), false)
    :food(stroke) => target.feed(stroke.sites(), agar.rich)
    :wipe(stroke) => {
      target.set_walls(stroke.sites(), false)
      target.feed(stroke.sites(), agar.plain)
    }
  }
}
