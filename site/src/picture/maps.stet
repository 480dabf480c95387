// Small pictures with a pixel for each site. They're blurred to make slopes, shadows and glows.
import graphics { Texture }
import shading { Rgba, Vec2, direction, exp, rgba, sqrt, transparent, vec2 }
import ../lab/plane
import ../rules/lattice { width }
import ./colony { Colony }
import ./terrain { Terrain }

// `colors` has the cells' colors, with the strength of their veins in its alpha, and `glow` is a
// wide blur of it. In `relief`, red is the colony's height, green is how lately it grew, blue is 1
// on a wall, and alpha is the food.
pub data Maps {
  colors: Texture,
  glow: Texture,
  sharp_relief: Texture,
  relief: Texture,
  soft_relief: Texture,
}

pub fn Maps.new() -> Maps {
  Maps {
    colors: blank(),
    glow: blank(),
    sharp_relief: blank(),
    relief: blank(),
    soft_relief: blank(),
  }
}

fn blank() -> Texture { graphics.create_writable_texture(width, width) }

pub fn Maps.redraw(self, cells: Colony, ground: Terrain, hour: F32) {
  @colors.redraw(none, (edit pass) => {
    pass.fill_with_alpha(:replace, pixel => color_at(cells, pixel.column(), pixel.row(), hour))
  })

  @sharp_relief.redraw(none, (edit pass) => {
    pass.fill_with_alpha(:replace, pixel => {
      (column, row) = (pixel.column(), pixel.row())
      relief_at(cells, column, row, hour)
        + rgba(0, 0, ground.wall_at(column, row), ground.food_at(column, row))
    })
  })

  blur(@colors, @glow, 7)
  blur(@sharp_relief, @relief, 2)
  blur(@relief, @soft_relief, 7)
}

fn color_at(cells: Colony, column: Int, row: Int, hour: F32) -> Rgba {
  blob = cells.blob_at(column, row)
  (blob.color * blob.ripeness(hour)).with_alpha(cells.vein_at(column, row))
}

// A colony thickens behind its edge.
fn relief_at(cells: Colony, column: Int, row: Int, hour: F32) -> Rgba {
  blob = cells.blob_at(column, row)
  if blob.size == 0 { return transparent }
  age = max(hour - blob.born, 0)
  height = (1 - exp(-age / 1.4)) * 2.6 + cells.vein_at(column, row) * 1.6
  rgba(height, exp(-age / 1.5) * 0.5 + exp(-age / 14) * 0.5, 0, 0)
}

const blur_samples = 16

fn blur(map: Texture, blurred: Texture, radius: F32) {
  blurred.redraw(none, (edit pass) => {
    pass.fill_with_alpha(:replace, pixel => {
      point = plane.from_grid(vec2(pixel.x, pixel.y) - 0.5)
      var sum = transparent
      for k in 0..blur_samples {
        reach = radius * sqrt((F32(k) + 0.5) / blur_samples)
        sum += read(map, point + direction(F32(k) * plane.golden_angle) * reach)
      }

      sum / blur_samples
    })
  })
}

pub fn read(map: Texture, point: Vec2) -> Rgba { map.sample((plane.to_grid(point) + 0.5) / width) }
