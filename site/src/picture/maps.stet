// Small pictures with a pixel for each site. They're blurred to make slopes, shadows and glows.
import graphics { Frame, Texture }
import shading { Rgba, Vec2, direction, exp, rgba, sin, sqrt, transparent, vec2 }
import ../lab/plane
import ../rules/lattice { width }
import ./blobs { Blob }
import ./colony { Colony }
import ./terrain { Terrain }

// `glow` has the cells' colors, widely blurred. In `relief`, red is the colony's height, green is
// how lately it grew, blue is 1 on a wall, and alpha is the food.
pub data Maps { glow: Texture, relief: Texture }

pub fn Maps.draw(edit frame: Frame, cells: Colony, ground: Terrain, hour: F32) -> Maps {
  colors = frame.render_to_texture(width, width, transparent, (edit pass) => {
    pass.fill_with_alpha(
      :replace,
      pixel => color_of(cells.blob_at(pixel.column(), pixel.row()), hour),
    )
  })

  relief = frame.render_to_texture(width, width, transparent, (edit pass) => {
    pass.fill_with_alpha(:replace, pixel => {
      (column, row) = (pixel.column(), pixel.row())
      relief_of(cells.blob_at(column, row), hour)
        + rgba(0, 0, ground.wall_at(column, row), ground.food_at(column, row))
    })
  })

  Maps { glow: blur(edit frame, colors, 7), relief: blur(edit frame, relief, 2) }
}

fn color_of(blob: Blob, hour: F32) -> Rgba {
  if blob.size == 0 { transparent } else { blob.color.opaque() * blob.ripeness(hour) }
}

// A colony thickens behind its edge. It has faint rings, which are further apart where it grew
// faster, and ridges that follow its families.
fn relief_of(blob: Blob, hour: F32) -> Rgba {
  if blob.size == 0 { return transparent }
  age = max(hour - blob.born, 0)
  height = (1 - exp(-age / 1.6)) * (3.5 + blob.grain * 1.1 + sin(blob.born * 1.05) * 0.22)
  rgba(height, exp(-age / 1.5) * 0.6 + exp(-age / 12) * 0.4, 0, 0)
}

const blur_samples = 16

// Turning by this much each time spreads samples evenly over a disk.
const golden_angle: F32 = 2.39996

fn blur(edit frame: Frame, map: Texture, radius: F32) -> Texture {
  frame.render_to_texture(width, width, transparent, (edit pass) => {
    pass.fill_with_alpha(:replace, pixel => {
      point = plane.from_grid(vec2(pixel.x, pixel.y) - 0.5)
      var sum = transparent
      for k in 0..blur_samples {
        reach = radius * sqrt((F32(k) + 0.5) / blur_samples)
        sum += read(map, point + direction(F32(k) * golden_angle) * reach)
      }

      sum / blur_samples
    })
  })
}

pub fn read(map: Texture, point: Vec2) -> Rgba { map.sample((plane.to_grid(point) + 0.5) / width) }
