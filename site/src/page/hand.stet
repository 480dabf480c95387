// What the pointer does to the dish. One finger or the main button uses the tool. Two fingers, the
// other buttons and the wheel move the view.
import shading { Vec2 }
import extra/gestures { Motion }
import extra/zoomable/zoom { Zoom }
import widgets/toasts
import ../lab/marks { Mark, Stroke }
import ../lab/tools { Tool, WallInTheWay }
import ./bench
import ./framing { Framing }
import ./pipette
import ./tracer
import ./viewer

pub var tool = Tool.trace
pub var frame = Framing {}

// The point of the dish that the pointer is over.
pub var hover: Vec2? = none

var pointers = gestures.Pointers()
var is_steering = false

// Until a drag has had room somewhere, its marks are held back, since it may yet be refused.
data Drag { start: Vec2, has_had_room: Bool = false, held: List<Mark> = [] }

var dragging: Drag? = none

pub fn pick_up(chosen: Tool) {
  @tool = chosen
  cancel_drag()
}

pub fn resize(width: F64, height: F64) {
  resized = Framing { ..@frame, width: max(width, 1.0), height: max(height, 1.0) }
  if resized != @frame { @frame = resized }
}

pub fn steer(motion: Motion) { @frame.follow(motion) }
pub fn zoom_by(scale: F64) { @frame.zoom_by(scale) }
pub fn zoom_to(zoomed: Zoom) { @frame.zoom = zoomed }
pub fn show_all() { @frame.zoom_by(0.0) }

pub fn aim(point: Vec2) {
  @hover = point
  @frame.bring_into_view(point)
}

pub fn press(event: PointerEvent) {
  @pointers.press(event)
  @is_steering = event.button != 0 or @pointers.count() > 1
  cancel_drag()
  @hover = @frame.point_at(event.x, event.y)
}

pub fn move(event: PointerEvent) {
  if @pointers.move(event) is some(motion) {
    if @is_steering or @tool is :trace {
      steer(motion)
    } else {
      from = @frame.point_at(motion.x - motion.dx, motion.y - motion.dy)
      drag(from, @frame.point_at(motion.x, motion.y))
    }
  }

  @hover = @frame.point_at(event.x, event.y)
}

pub fn lift(event: PointerEvent) {
  at = @frame.point_at(event.x, event.y)
  if @pointers.lift(event) and not @is_steering { tap(at) }
  end_drag(at)
}

pub fn cancel(event: PointerEvent) {
  @pointers.cancel(event)
  cancel_drag()
}

pub fn leave() { @hover = none }

pub fn turn_wheel(event: PointerEvent) {
  event.prevent_default()
  steer(gestures.wheel(event, always_zooms: true))
}

// Why the tool can't be used anywhere just now.
fn hindrance() -> Text? {
  if viewer.is_away and @tool is not :trace {
    return "A trial's dish can't be changed. Go back to your own dish to build."
  }

  @tool.shortage(pipette.contents)
}

pub fn tap(at: Vec2) {
  if @tool is :trace {
    // Cells are tiny from far away, so a touch needn't be exact.
    tracer.touch(at, F32(1.0 + 3.0 / @frame.zoom.scale))
  } else if hindrance() is some(reason) {
    toasts.show(reason)
  } else if @tool.refusal(at, bench.current.dish, pipette.contents) is some(reason) {
    toasts.show(reason)
  } else {
    build(at, at)
  }
}

pub fn drag(from: Vec2, to: Vec2) {
  if from == to { return }
  goes_on = is_dragging()
  if not goes_on { @dragging = Drag { start: from } }
  if hindrance() is some(reason) {
    if not goes_on { toasts.show(reason) }
  } else if @tool is not :gate and mark_of(from, to, goes_on: goes_on) is some(piece) {
    add_to_drag(piece, @tool.has_room(from, to, bench.current.dish))
  }
}

fn add_to_drag(piece: Mark, has_room: Bool) {
  edit going = @dragging else panic("a drag has begun")
  going.held.push(piece)
  if has_room { going.has_had_room = true }
  if going.has_had_room { bench.add(replace(edit going.held, [])) }
}

// A gate is straight, so it's only built once both of its ends are known.
pub fn end_drag(at: Vec2) {
  ended = @dragging.take() else return
  if @tool is :gate and hindrance() is none {
    if @tool.has_room(ended.start, at, bench.current.dish) {
      build(ended.start, at)
    } else {
      toasts.show(tools.no_room)
    }
  } else if not ended.held.is_empty() {
    toasts.show(tools.no_room)
  }
}

pub fn cancel_drag() { @dragging = none }
pub fn is_dragging() -> Bool { @dragging is not none }

fn build(from: Vec2, to: Vec2) {
  if mark_of(from, to) is some(mark) { bench.add([mark]) }
}

fn mark_of(from: Vec2, to: Vec2, goes_on: Bool = false) -> Mark? {
  @tool.mark(
    from,
    to,
    bench.current.dish,
    pipette.contents,
    goes_on: goes_on,
  ) catch WallInTheWay(_) {
    toasts.show("Another wall is in the way of that gate.")
    none
  }
}

// What the tool would cover if it were used now.
pub fn preview() -> List<Stroke> {
  at = @hover else return []
  if @tool is :trace or viewer.is_away { return [] }
  if @tool is :gate {
    return tools.gate_preview(@dragging?.start else at, at, bench.current.dish)
  }

  if is_dragging() { [Stroke.dot(at, @tool.radius)] } else { [@tool.stroke(at, at)] }
}
