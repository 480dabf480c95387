// What each tool leaves in the dish.
import shading { Vec2, vec2 }
import ../rules/dish { Dish }
import ../rules/mix { Mix }
import ./marks { Mark, Stroke, wall_radius }

pub table Tool | label: Str | radius: F32 | hint: Str {
  trace        | "Trace"    | 0           | "Tap a cell or two to see their ancestry. Scroll or pinch to zoom, and drag to move."
  yeast        | "Yeast"    | 8           | "Tap to dab the pipette's mix, or drag to streak it."
  wall         | "Wall"     | wall_radius | "Drag to build a wall, or tap for a pillar."
  gate         | "Gate"     | wall_radius | "Drag out a wall with a narrow gap, or tap for a short one."
  food         | "Food"     | 9           | "Paint rich food, on which cells divide twice as often."
  wipe         | "Wipe"     | 8           | "Wipe away walls and rich food."
}

const pillar_radius: F32 = 9
const shortest_gate: F32 = 14
const usual_gate: F32 = 70

// A tap is a stroke that ends where it starts.
pub fn Tool.stroke(self, from: Vec2, to: Vec2) -> Stroke {
  match self {
    :wall if from == to => Stroke.dot(to, pillar_radius)
    :gate if (to - from).length() < shortest_gate => facing_the_center(to)
    else => Stroke { from, to, radius: @radius }
  }
}

// A drag is made of many short strokes, and each but the first `goes_on` from the one before.
pub fn Tool.mark(self, from: Vec2, to: Vec2, pipette: Mix, goes_on: Bool = false) -> Mark? {
  claim if result is some(mark) { mark.has_no_yeast_but(pipette) }

  stroke = @stroke(from, to)
  match self {
    :trace => none
    :yeast if goes_on => :streak(stroke, pipette)
    :yeast => :drop(stroke, pipette)
    :wall => :wall(stroke)
    :gate => :gate(stroke)
    :food => :food(stroke)
    :wipe => :wipe(stroke)
  }
}

// Why the tool would do nothing anywhere, or none if it's ready.
pub fn Tool.shortage(self, pipette: Mix) -> Text? {
  if self is :yeast and pipette.total() == 0 {
    "The pipette is empty. Give a color some parts."
  } else {
    none
  }
}

// Why a tap here would do nothing, or none if it would work.
pub fn Tool.refusal(self, at: Vec2, plate: Dish, pipette: Mix) -> Text? {
  if @shortage(pipette) is some(reason) { return reason }
  under = @stroke(at, at).sites().map(site => plate.ground[site])
  has_room = under.has(:open) or (self is not :yeast and under.has(:wall))
  if has_room {
    none
  } else {
    "There's no bare agar there. Work ahead of the edge, or run again."
  }
}

// Most colonies spread from the center, so a gate that faces it is in their way.
fn facing_the_center(at: Vec2) -> Stroke {
  wing = (at.normalize() else vec2(1, 0)).perpendicular() * (usual_gate / 2)
  Stroke { from: at - wing, to: at + wing, radius: wall_radius }
}
