// The shape that every mark is made of.
import shading { Vec2 }
import ../rules/lattice { Site }
import ./plane

pub const wall_radius: F32 = 2.6

// What a round brush covers, from one point to another.
pub data Stroke { from: Vec2, to: Vec2, radius: F32 }

pub fn Stroke.dot(at: Vec2, radius: F32) -> Stroke { Stroke { from: at, to: at, radius } }

pub fn Stroke.length(self) -> F32 { (@to - @from).length() }

pub fn Stroke.sites(self) -> List<Site> { plane.sites_along(@from, @to, @radius) }

// Those that the brush didn't already cover as it set off.
pub fn Stroke.fresh_sites(self) -> List<Site> {
  @sites().filter(site => (plane.position(site) - @from).length() > @radius)
}
