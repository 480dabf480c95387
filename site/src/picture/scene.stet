// The color of each point of the dish.
import shading { Rgb, Vec2, saturate, smoothstep }
import ../rules/agar
import ./blobs { toward_lamp }
import ./colony { Colony }
import ./glassware { agar_at, beyond_rim, rim_at, wall_at }
import ./maps { Maps }

// `pixel_size` is in cell widths. While it `shows_survivors`, the colony is dark but for its veins.
pub data Shot { pixel_size: F32, hour: F32, shows_survivors: Bool }

pub fn color_at(cells: Colony, drawn: Maps, point: Vec2, shot: Shot) -> Rgb {
  pixel_size = shot.pixel_size
  beyond = beyond_rim(point)
  if beyond > pixel_size { return rim_at(point, pixel_size) }

  yeast = cells.color_at(point, pixel_size, shot.hour)
  wall = wall_at(drawn, point, pixel_size)
  agar_at(drawn, point)
    .mix(light_colony(yeast.rgb(), drawn, point, shot), yeast.a)
    .mix(wall.rgb(), wall.a)
    .mix(rim_at(point, pixel_size), smoothstep(-pixel_size, pixel_size, beyond))
}

fn light_colony(color: Rgb, drawn: Maps, point: Vec2, shot: Shot) -> Rgb {
  vein = maps.read(drawn.colors, point).a
  if shot.shows_survivors {
    return color * (0.035 + maps.read(drawn.glow, point).a * 0.45 + vein * vein * 2)
      + vein.powi(4) * 0.2
  }

  near = maps.read(drawn.relief, point + toward_lamp * 0.7)
  far = maps.read(drawn.relief, point - toward_lamp * 0.7)
  facing = (far.r - near.r) / 1.4
  freshness = (near.g + far.g) / 2

  // Cells that were born on rich food are brighter, so it still shows where that was.
  plumpness = smoothstep(agar.plain, agar.rich - 1, (near.a + far.a) / 2)
  light = 0.52 + plumpness * 0.3 + max(facing, -0.5) * 0.5 + freshness * 1.15 + vein * 0.8
  gloss = saturate(facing * 1.3).powi(3) * 0.2 + freshness.powi(3) * 0.22 + vein * vein * 0.04

  // Shadows deepen a color as well as darken it, which keeps gold from turning to mud.
  (color * (color * 0.6 + 0.5)).mix(color, saturate(light * 2 - 1)) * light + gloss
}
