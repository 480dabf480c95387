// What the pointer does to the dish. One finger or the main button uses the tool. Two fingers, the
// other buttons and the wheel move the view.
import shading { Vec2 }
import extra/gestures { Motion }
import extra/zoomable/zoom { Zoom }
import widgets/toasts
import ../lab/marks { Stroke }
import ../lab/tools { Tool, WallInTheWay }
import ./bench
import ./framing { Framing }
import ./pipette
import ./tracer
import ./viewer

pub var tool = Tool.trace
pub var frame = Framing {}

// The point of the dish that the pointer is over.
pub var hover: Vec2? = none

var pointers = gestures.Pointers()
var is_steering = false

// Where the tool was put down, while it's being dragged.
var drag_start: Vec2? = none

pub fn pick_up(chosen: Tool) {
  @tool = chosen
  cancel_drag()
}

pub fn resize(width: F64, height: F64) {
  resized = Framing { ..@frame, width: max(width, 1.0), height: max(height, 1.0) }
  if resized != @frame { @frame = resized }
}

pub fn steer(motion: Motion) { @frame.follow(motion) }
pub fn zoom_by(scale: F64) { @frame.zoom_by(scale) }
pub fn zoom_to(zoomed: Zoom) { @frame.zoom = zoomed }
pub fn show_all() { @frame.zoom_by(0.0) }

pub fn aim(point: Vec2) {
  @hover = point
  @frame.bring_into_view(point)
}

pub fn press(event: PointerEvent) {
  @pointers.press(event)
  @is_steering = event.button != 0 or @pointers.count() > 1
  cancel_drag()
  @hover = @frame.point_at(event.x, event.y)
}

pub fn move(event: PointerEvent) {
  if @pointers.move(event) is some(motion) {
    if @is_steering or @tool is :trace {
      steer(motion)
    } else {
      from = @frame.point_at(motion.x - motion.dx, motion.y - motion.dy)
      drag(from, @frame.point_at(motion.x, motion.y))
    }
  }

  @hover = @frame.point_at(event.x, event.y)
}

pub fn lift(event: PointerEvent) {
  at = @frame.point_at(event.x, event.y)
  if @pointers.lift(event) and not @is_steering { tap(at) }
  end_drag(at)
}

pub fn cancel(event: PointerEvent) {
  @pointers.cancel(event)
  cancel_drag()
}

pub fn leave() { @hover = none }

pub fn turn_wheel(event: PointerEvent) {
  event.prevent_default()
  steer(gestures.wheel(event, always_zooms: true))
}

// Why the tool can't be used anywhere just now.
fn hindrance() -> Text? {
  if viewer.is_away and @tool is not :trace {
    return "A trial's dish can't be changed. Go back to your own dish to build."
  }

  @tool.shortage(pipette.contents)
}

pub fn tap(at: Vec2) {
  if @tool is :trace {
    // Cells are tiny from far away, so a touch needn't be exact.
    tracer.touch(at, F32(1.0 + 3.0 / @frame.zoom.scale))
  } else if hindrance() is some(reason) {
    toasts.show(reason)
  } else if @tool.refusal(at, bench.current.dish, pipette.contents) is some(reason) {
    toasts.show(reason)
  } else {
    use_tool(at, at)
  }
}

pub fn drag(from: Vec2, to: Vec2) {
  if from == to { return }
  goes_on = is_dragging()
  if not goes_on { @drag_start = from }
  if hindrance() is some(reason) {
    if not goes_on { toasts.show(reason) }
  } else if @tool is not :gate {
    use_tool(from, to, goes_on: goes_on)
  }
}

// A gate is straight, so it's only built once both of its ends are known.
pub fn end_drag(at: Vec2) {
  if @drag_start.take() is some(from) and @tool is :gate and hindrance() is none {
    use_tool(from, at)
  }
}

pub fn cancel_drag() { @drag_start = none }
pub fn is_dragging() -> Bool { @drag_start is not none }

fn use_tool(from: Vec2, to: Vec2, goes_on: Bool = false) {
  made = @tool.mark(
    from,
    to,
    bench.current.dish,
    pipette.contents,
    goes_on: goes_on,
  ) catch WallInTheWay(_) {
    toasts.show("Another wall is in the way of that gate.")
    return
  }

  if made is some(mark) { bench.add(mark) }
}

// What the tool would cover if it were used now.
pub fn preview() -> List<Stroke> {
  at = @hover else return []
  if @tool is :trace or viewer.is_away { return [] }
  if @tool is :gate {
    return tools.gate_preview(@drag_start else at, at, bench.current.dish)
  }

  if is_dragging() { [Stroke.dot(at, @tool.radius)] } else { [@tool.stroke(at, at)] }
}
