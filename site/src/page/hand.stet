// What the pointer does to the dish. One finger or the main button uses the tool. Two fingers, the
// other buttons and the wheel move the view.
import shading { Vec2 }
import extra/gestures { Motion }
import extra/zoomable/zoom { Zoom }
import widgets/toasts
import ../lab/building { Answer, Builder, Drag }
import ../lab/strokes { Stroke }
import ../lab/tools { Tool }
import ./bench
import ./framing { Framing }
import ./pipette
import ./tracer
import ./viewer

pub var tool = Tool.trace
pub var frame = Framing {}

// The point of the dish that the pointer is over.
pub var hover: Vec2? = none

var pointers = gestures.Pointers()
var is_steering = false
var dragging: Drag? = none

live builder = Builder {
  tool: @tool,
  pipette: pipette.contents,
  is_trial_dish_open: viewer.is_trial_dish_open,
}

pub fn pick_up(chosen: Tool) {
  @tool = chosen
  cancel_drag()
}

pub fn resize(width: F64, height: F64) {
  resized = Framing { ..@frame, width: max(width, 1.0), height: max(height, 1.0) }
  if resized != @frame { @frame = resized }
}

pub fn steer(motion: Motion) { @frame.follow(motion) }
pub fn zoom_by(scale: F64) { @frame.zoom_by(scale) }
pub fn zoom_to(zoomed: Zoom) { @frame.zoom = zoomed }
pub fn show_all() { @frame.zoom_by(0.0) }

pub fn aim(point: Vec2) {
  @hover = point
  @frame.bring_into_view(point)
}

pub fn press(event: PointerEvent) {
  @pointers.press(event)
  @is_steering = event.button != 0 or @pointers.count() > 1
  cancel_drag()
  @hover = @frame.point_at(event.x, event.y)
}

pub fn move(event: PointerEvent) {
  if @pointers.move(event) is some(motion) {
    if @is_steering or @tool is :trace {
      steer(motion)
    } else {
      from = @frame.point_at(motion.x - motion.dx, motion.y - motion.dy)
      drag(from, @frame.point_at(motion.x, motion.y))
    }
  }

  @hover = @frame.point_at(event.x, event.y)
}

pub fn lift(event: PointerEvent) {
  at = @frame.point_at(event.x, event.y)
  if @pointers.lift(event) and not @is_steering { tap(at) }
  end_drag(at)
}

pub fn cancel(event: PointerEvent) {
  @pointers.cancel(event)
  cancel_drag()
}

pub fn leave() { @hover = none }

pub fn turn_wheel(event: PointerEvent) {
  event.prevent_default()
  steer(gestures.wheel(event, always_zooms: true))
}

pub fn tap(at: Vec2) {
  if @tool is :trace {
    // Cells are tiny from far away, so a touch needn't be exact.
    tracer.touch(at, F32(1.0 + 3.0 / @frame.zoom.scale))
  } else {
    carry_out(@builder.tap(at, bench.current.dish))
  }
}

pub fn drag(from: Vec2, to: Vec2) {
  if from != to {
    carry_out(@builder.move(edit @dragging, from, to, bench.current.dish))
  }
}

pub fn end_drag(at: Vec2) {
  ended = @dragging.take() else return
  carry_out(@builder.let_go(ended, at, bench.current.dish))
}

// Whatever it was holding back is dropped, with no notice.
pub fn cancel_drag() { @dragging = none }

pub fn is_dragging() -> Bool { @dragging is not none }

fn carry_out(answer: Answer) {
  match answer {
    :build(added) => bench.add(added)
    :refuse(refusal) => toasts.show(refusal.notice)
    :nothing => {}
  }
}

pub fn preview() -> List<Stroke> {
  at = @hover else return []
  @builder.preview(@dragging, at, bench.current.dish)
}
