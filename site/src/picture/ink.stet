// Lines and rings that are drawn over the dish.
import gpu
import graphics { RenderPass }
import shading { Quad, Rgb, Rgba, Vec2, abs, smoothstep }
import ../lab/plane

// Ink follows the outline that's `radius` cell widths from a segment. So it's a line if that's 0,
// and a ring if the segment is a point. `weight` is half its width, and doesn't grow with the zoom.
// `shadow` is how dark a border it has, which sets it off from bright cells.
pub data Ink { from: Vec2, to: Vec2, radius: F32 = 0, weight: F32, color: Rgb, shadow: F32 = 0 }

const shadow_width: F32 = 4

// `unit` is the size of a CSS pixel in cell widths. All the shadows go first, so that none falls on
// the next piece of the same line.
pub fn draw(edit pass: RenderPass, inks: [Ink], unit: F32) {
  if inks.is_empty() { return }
  sent = gpu.Buffer.of(inks)
  pass.draw_quads(
    sent,
    :alpha,
    ink => ink.quad(unit),
    (pixel, ink) => ink.shadow_at(pixel.position_2d(), unit),
  )
  pass.draw_quads(
    sent,
    :alpha,
    ink => ink.quad(unit),
    (pixel, ink) => ink.color_at(pixel.position_2d(), unit),
  )
}

fn Ink.quad(self, unit: F32) -> Quad {
  Quad.stroke(@from, @to, @radius + (@weight + shadow_width) * unit)
}

// How many pixels a point is outside the ink.
fn Ink.distance(self, point: Vec2, unit: F32) -> F32 {
  abs(plane.distance_to_segment(point, @from, @to) - @radius) / unit - @weight
}

fn Ink.shadow_at(self, point: Vec2, unit: F32) -> Rgba {
  shading.black.with_alpha(@shadow * smoothstep(shadow_width, 0, @distance(point, unit)).powi(2))
}

fn Ink.color_at(self, point: Vec2, unit: F32) -> Rgba {
  @color.with_alpha(smoothstep(0.6, -0.6, @distance(point, unit)))
}
