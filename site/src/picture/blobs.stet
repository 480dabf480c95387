// How single cells look.
import math { tau }
import shading { Rgb, Vec2, black, direction, mix, random, saturate, smoothstep, sqrt, vec2 }
import ../lab/culture
import ../lab/plane
import ../rules/pedigree { Cell }
import ./palette

// The lamp is up and to the left of the dish.
pub const toward_lamp = vec2(-0.6, -0.8)
const budding_hours: F32 = 0.4

// A cell as the GPU knows it. `heading` points away from its mother, and `born` is in hours. An
// empty site has a blob whose `size` is 0.
pub data Blob {
  center: Vec2 = Vec2.zero(),
  heading: Vec2 = vec2(1, 0),
  color: Rgb = black,
  size: F32 = 0,
  born: F32 = 0,
}

// Each cell is nudged off its site and given a size of its own, which hides the lattice.
pub fn Blob.of(cell: Cell, mother: Cell?) -> Blob {
  at = plane.position(cell.site)
  nudge = direction(random(cell.site * 2) * tau)
  away = if mother is some(known) { at - plane.position(known.site) } else { Vec2.zero() }
  Blob {
    center: at + nudge * 0.11,
    heading: (away + nudge * 0.5).normalize_or_zero(),
    color: palette.light_of(cell.strain.dye, cell.strain.shade),
    size: 0.5 + random(cell.site * 2 + 1) * 0.1,
    born: F32(cell.born) / culture.ticks_per_hour
      - (if mother is none { budding_hours } else { 0 }),
  }
}

// A bud swells from its mother's side as this goes from 0 to 1.
pub fn Blob.ripeness(self, hour: F32) -> F32 { sqrt(saturate((hour - @born) / budding_hours)) }

// Where a point is in the cell, whose outline is 1 away from its middle.
pub fn Blob.locate(self, point: Vec2, hour: F32, swelling: F32) -> Vec2 {
  ripeness = @ripeness(hour)
  offset = point - @center + @heading * (0.45 * (1 - ripeness))
  oval = offset * 1.08 - @heading * (offset.dot(@heading) * 0.18)
  oval / (@size * swelling * mix(0.35, 1, ripeness))
}

// `detail` fades out the markings of cells that are too small to show them.
pub fn Blob.shade(self, within: Vec2, detail: F32) -> Rgb {
  dome = sqrt(saturate(1 - within.length_squared()))
  vacuole = smoothstep(0.36, 0.24, (within + @heading * 0.25).length())
  glint = smoothstep(0.3, 0, (within - toward_lamp * 0.5).length())
  light = 0.2 + dome * 0.95 + within.dot(toward_lamp) * 0.2 - vacuole * 0.22
  (@color * mix(1, light, detail) + glint * detail * 0.25) * (0.45 + @size)
}
