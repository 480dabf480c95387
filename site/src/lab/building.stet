// What a tap or a drag of a tool builds, and all the ways in which one is refused.
import shading { Vec2 }
import ../rules/dish { Dish }
import ../rules/mix { Mix }
import ./marks { Mark }
import ./strokes { Stroke }
import ./tools { Tool, WallInTheWay }

// If several of these hold, the first wins. The first two don't depend on where the tool is used,
// so a drag is told of them as it sets off. It's told of the other two when it's let go.
pub table Refusal | notice: Str {
  in_trial_dish   | "A trial's dish can't be changed. Go back to your own dish to build."
  empty_pipette   | "The pipette is empty. Give a color some parts."
  no_room         | "There's no bare agar there. Work ahead of the edge, or run again."
  wall_in_the_way | "Another wall is in the way of that gate."
}

// What comes of a tap, of one move of a drag, or of letting go.
pub type Answer = build(List<Mark>) | refuse(Refusal) | nothing

// The tool that's in hand, and all that its answers depend on apart from the dish.
pub data Builder { tool: Tool, pipette: Mix, is_trial_dish_open: Bool = false }

// A gate is straight, so it's only built once both of its ends are known. Any other tool follows
// the pointer.
pub type Drag = straight(start: Vec2) | freehand(Trail)

// A freehand drag leaves a piece at each move. Until one has had room they're held back, since the
// drag may yet be refused.
pub type Trail = blank | without_room(held: List<Mark>) | kept

pub fn Builder.tap(self, at: Vec2, plate: Dish) -> Answer {
  if @hindrance() is some(refusal) { :refuse(refusal) } else { @build_whole(at, at, plate) }
}

// One move of a drag. The first begins it.
pub fn Builder.move(self, edit going: Drag?, from: Vec2, to: Vec2, plate: Dish) -> Answer {
  goes_on = going is not none
  if not goes_on {
    going = if @tool is :gate { :straight(from) } else { :freehand(:blank) }
  }

  if @hindrance() is some(refusal) {
    return if goes_on { :nothing } else { :refuse(refusal) }
  }

  if edit going is some(:freehand(trail))
      and @mark(from, to, plate, goes_on: goes_on) is :build(piece) {
    return trail.add(piece, has_room: @tool.has_room(from, to, plate))
  }

  :nothing
}

pub fn Builder.let_go(self, ended: Drag, at: Vec2, plate: Dish) -> Answer {
  match ended {
    :straight(start) => if @hindrance() is none { @build_whole(start, at, plate) } else { :nothing }
    :freehand(:without_room(_)) => :refuse(:no_room)
    :freehand(:blank | :kept) => :nothing
  }
}

// Why the tool can't be used anywhere just now.
fn Builder.hindrance(self) -> Refusal? {
  if @is_trial_dish_open and @tool is not :trace { return :in_trial_dish }
  if @tool is :yeast and @pipette.total() == 0 { :empty_pipette } else { none }
}

// A tap or a straight drag is judged all at once.
fn Builder.build_whole(self, from: Vec2, to: Vec2, plate: Dish) -> Answer {
  if @tool.has_room(from, to, plate) { @mark(from, to, plate) } else { :refuse(:no_room) }
}

fn Builder.mark(self, from: Vec2, to: Vec2, plate: Dish, goes_on: Bool = false) -> Answer {
  made = @tool.mark(from, to, plate, @pipette, goes_on: goes_on) catch WallInTheWay(_) {
    return :refuse(:wall_in_the_way)
  }

  if made is some(mark) { :build([mark]) } else { :nothing }
}

fn Trail.add(edit self, piece: [Mark], has_room: Bool) -> Answer {
  var pieces = match replace(edit self, :kept) {
    :kept => return :build(piece)
    :blank => List<Mark>()
    :without_room(held) => held
  }

  pieces.extend(piece)
  if has_room { return :build(pieces) }
  self = :without_room(pieces)
  :nothing
}

// What the tool would cover if it were used here now.
pub fn Builder.preview(self, going: Drag?, at: Vec2, plate: Dish) -> List<Stroke> {
  if @tool is :trace or @is_trial_dish_open { return [] }
  match going {
    none => if @tool is :gate { tools.gate_preview(at, at, plate) } else { [@tool.stroke(at, at)] }
    some(:straight(start)) => tools.gate_preview(start, at, plate)
    some(:freehand(_)) => [Stroke.dot(at, @tool.radius)]
  }
}
