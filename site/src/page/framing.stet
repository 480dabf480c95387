// Which part of the dish the canvas shows.
import shading { Camera2d, Vec2, vec2 }
import extra/gestures { Motion }
import extra/zoomable/zoom { Extent, Zoom }
import ../rules/lattice

pub const most_zoom = 16.0

// The width of the dish, with its rim and a margin, in cell widths.
const span = F64(lattice.radius + 13) * 2.0

// `width` and `height` are the canvas's, in the same pixels as pointer events use.
pub data Framing { zoom: Zoom = Zoom(), width: F64 = 1.0, height: F64 = 1.0 }

fn Framing.across(self) -> Extent { Extent(@width, min(@width, @height)) }
fn Framing.down(self) -> Extent { Extent(@height, min(@width, @height)) }

pub fn Framing.follow(edit self, motion: Motion) {
  (across, down) = (@across(), @down())
  @zoom.follow(motion, across, down, most_zoom)
}

pub fn Framing.zoom_by(edit self, scale: F64) {
  @follow(Motion { x: @width / 2.0, y: @height / 2.0, scale })
}

// Moves the view just far enough that the point is a tenth of it from the sides, if it can.
pub fn Framing.bring_into_view(edit self, point: Vec2) {
  (x, y) = @pixel_of(point)
  (to_x, to_y) = (x.clamp(@width * 0.1, @width * 0.9), y.clamp(@height * 0.1, @height * 0.9))
  @follow(Motion { x: to_x, y: to_y, dx: to_x - x, dy: to_y - y })
}

// The point of the dish that's under a pixel.
pub fn Framing.point_at(self, x: F64, y: F64) -> Vec2 {
  across = zoom.point_at(x, @zoom.x, @zoom.scale, @across())
  down = zoom.point_at(y, @zoom.y, @zoom.scale, @down())
  vec2(F32((across - 0.5) * span), F32((down - 0.5) * span))
}

pub fn Framing.pixel_of(self, point: Vec2) -> (F64, F64) {
  x = zoom.drawn_at(F64(point.x) / span + 0.5, @zoom.x, @zoom.scale, @across())
  y = zoom.drawn_at(F64(point.y) / span + 0.5, @zoom.y, @zoom.scale, @down())
  (x, y)
}

pub fn Framing.camera(self) -> Camera2d {
  top_left = @point_at(0.0, 0.0)
  Camera2d { top_left, size: @point_at(@width, @height) - top_left }
}

expect Framing { width: 400.0, height: 200.0 }.camera()
  == Camera2d { top_left: vec2(-346, -173), size: vec2(692, 346) }
