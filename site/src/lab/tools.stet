// What each tool leaves in the dish.
import shading { Vec2 }
import ../rules/dish { Dish }
import ../rules/mix { Mix }
import ./cuts
import ./gates
import ./marks { Mark }
import ./strokes { Stroke, wall_radius }

pub table Tool | label: Str | radius: F32 | hint: Str {
  trace        | "Trace"    | 0           | "Tap a cell or two to see their ancestry. Scroll or pinch to zoom, and drag to move."
  yeast        | "Yeast"    | 8           | "Tap to dab the pipette's mix, or drag to streak it."
  wall         | "Wall"     | wall_radius | "Drag to build a wall, or tap for a pillar."
  gate         | "Gate"     | wall_radius | "Drag out a wall with a narrow gap, or tap for a short one. Tap a wall to cut through it."
  food         | "Food"     | 9           | "Paint rich food, on which cells divide twice as often."
  wipe         | "Wipe"     | 8           | "Wipe away walls and rich food."
}

const pillar_radius: F32 = 9

// A tap is a stroke that ends where it starts.
pub fn Tool.stroke(self, from: Vec2, to: Vec2) -> Stroke {
  match self {
    :wall if from == to => Stroke.dot(to, pillar_radius)
    :gate => gates.between(from, to)
    else => Stroke { from, to, radius: @radius }
  }
}

pub data WallInTheWay {}

// A drag is made of many short strokes, and each but the first `goes_on` from the one before.
pub fn Tool.mark(
  self,
  from: Vec2,
  to: Vec2,
  plate: Dish,
  pipette: Mix,
  goes_on: Bool = false,
) -> Mark? {
  claim if succeeds and result is some(mark) { mark.has_no_yeast_but(pipette) }

  // Every tap of Yeast is a drop, and so is measured out.
  claim if self is :yeast and from == to { succeeds and result is some(:drop(_, _)) }

  stroke = @stroke(from, to)
  match self {
    :trace => none
    :yeast if from == to => :drop(stroke, pipette)
    :yeast => :streak(stroke, pipette, goes_on)
    :wall => :wall(stroke)
    :gate => gate_mark(from, to, plate)
    :food => :food(stroke)
    :wipe => :wipe(stroke)
  }
}

// Gate cuts a wall that it taps, and anywhere else it builds one.
fn gate_mark(from: Vec2, to: Vec2, plate: Dish) -> Mark {
  if gates.is_tap(from, to) and cuts.is_on_wall(plate, to) { return :cut(to) }
  gate = gates.between(from, to)
  if gates.is_blocked(gate, plate) { fail WallInTheWay {} }
  :gate(gate)
}

// The walls that the Gate tool would build, or else the gap that it would cut.
pub fn gate_preview(from: Vec2, to: Vec2, plate: Dish) -> List<Stroke> {
  mark = gate_mark(from, to, plate) catch WallInTheWay(_) { return [] }
  match mark {
    :cut(at) => cuts.through(plate, at)
    :gate(gate) => gates.wings_of(gate)
      .filter(wing => wing.sites().any(site => plate.ground[site] is :open | :wall))
    else => panic("it's a gate or a cut")
  }
}

// Whether a tap, or a stroke of a drag, covers any ground that the tool can work on.
pub fn Tool.has_room(self, from: Vec2, to: Vec2, plate: Dish) -> Bool {
  under = @stroke(from, to).sites().map(site => plate.ground[site])
  under.has(:open) or (self is not :yeast and under.has(:wall))
}
