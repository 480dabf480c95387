// A gate's shape. It's a straight wall with a gap in its middle, and is given by the stroke between
// its two ends. A gap in a wall that's already there is a cut, which is in cuts.stet.
import shading { Vec2, vec2 }
import ../rules/dish { Dish }
import ./plane
import ./strokes { Stroke, wall_radius }

// The gap of a gate, or of a cut, is about three cells wide.
pub const gap_radius: F32 = 1.5

// The way through a gate has to be clear for this far on each side.
const approach: F32 = 8

const shortest_drag: F32 = 14
const tapped_length: F32 = 70

// A drag that's too short for a gate is taken for a tap where it ends.
pub fn is_tap(from: Vec2, to: Vec2) -> Bool { (to - from).length() < shortest_drag }

// The gate that a tap or a drag asks for.
pub fn between(from: Vec2, to: Vec2) -> Stroke {
  if is_tap(from, to) { facing_the_center(to) } else { Stroke { from, to, radius: wall_radius } }
}

// Most colonies spread from the center, so a gate that faces it is in their way.
fn facing_the_center(at: Vec2) -> Stroke {
  wing = (at.normalize() else vec2(1, 0)).perpendicular() * (tapped_length / 2)
  Stroke { from: at - wing, to: at + wing, radius: wall_radius }
}

fn middle_of(gate: Stroke) -> Vec2 { gate.from.mix(gate.to, 0.5) }

// The walls on the two sides of a gate's gap.
pub fn wings_of(gate: Stroke) -> List<Stroke> {
  middle = middle_of(gate)
  to_post = (gate.to - gate.from).normalize_or_zero() * (gap_radius + gate.radius)
  [Stroke { ..gate, to: middle - to_post }, Stroke { ..gate, from: middle + to_post }]
}

// A gate takes away any wall that's this near its middle, which would block the gap.
pub fn clearing_of(gate: Stroke) -> Stroke { Stroke.dot(middle_of(gate), gate.radius * 2) }

// Whether a gate would leave a wall on the straight way through its gap.
pub fn is_blocked(gate: Stroke, plate: Dish) -> Bool {
  (middle, along) = (middle_of(gate), (gate.to - gate.from).normalize_or_zero())
  cleared = clearing_of(gate).sites()
  plane.sites_around(middle, approach).any(site => {
    plate.ground[site] is :wall
      and (plane.position(site) - middle).dot(along).abs() < gap_radius
      and not cleared.has(site)
  })
}
