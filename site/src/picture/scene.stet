// The color of each point of the dish, from the bench that it stands on up to its rim.
import shading { Rgb, Rgba, Vec2, abs, black, exp, noise, rgb, saturate, smoothstep }
import ../lab/plane { dish_radius }
import ../rules/agar
import ./blobs { toward_lamp }
import ./colony { Colony }
import ./maps { Maps }

// This is the page's background too, so the canvas has no visible edge.
pub const bench = rgb(0.0030, 0.0044, 0.0080)
const bare_agar = rgb(0.007, 0.013, 0.026)
const rich_agar = rgb(0.115, 0.058, 0.014)
const porcelain = rgb(0.46, 0.50, 0.57)
const glass = rgb(0.50, 0.66, 0.85)
const rim_width: F32 = 5

// `pixel_size` is in cell widths. While it `shows_survivors`, the colony is dark but for its veins.
pub data Shot { pixel_size: F32, hour: F32, shows_survivors: Bool }

pub fn color_at(cells: Colony, drawn: Maps, point: Vec2, shot: Shot) -> Rgb {
  pixel_size = shot.pixel_size
  beyond = point.length() - dish_radius - 0.7
  if beyond > pixel_size { return rim(point, pixel_size) }

  yeast = cells.color_at(point, pixel_size, shot.hour)
  wall = wall_at(drawn, point, pixel_size)
  agar_at(drawn, point)
    .mix(light_colony(yeast.rgb(), drawn, point, shot), yeast.a)
    .mix(wall.rgb(), wall.a)
    .mix(rim(point, pixel_size), smoothstep(-pixel_size, pixel_size, beyond))
}

// The agar catches the colony's glow, and curves up to meet the glass.
fn agar_at(drawn: Maps, point: Vec2) -> Rgb {
  sheen = 1 + point.dot(toward_lamp) / dish_radius * 0.35 + (noise(point * 1.3) - 0.5) * 0.1
  meniscus = exp((point.length() - dish_radius) / 5)
  food = maps.read(drawn.relief, point).a
  jelly = (bare_agar * (0.3 + 0.7 * food / agar.plain)).mix(
    rich_agar,
    smoothstep(agar.plain, agar.rich, food),
  )
  jelly * (sheen + meniscus) + maps.read(drawn.glow, point).rgb() * 0.22
}

fn light_colony(color: Rgb, drawn: Maps, point: Vec2, shot: Shot) -> Rgb {
  vein = maps.read(drawn.colors, point).a
  if shot.shows_survivors {
    return color * (0.035 + maps.read(drawn.glow, point).a * 0.45 + vein * vein * 2)
      + vein.powi(4) * 0.2
  }

  near = maps.read(drawn.relief, point + toward_lamp * 0.7)
  far = maps.read(drawn.relief, point - toward_lamp * 0.7)
  facing = (far.r - near.r) / 1.4
  freshness = (near.g + far.g) / 2

  // Cells that were born on rich food are brighter, so it still shows where that was.
  plumpness = smoothstep(agar.plain, agar.rich - 1, (near.a + far.a) / 2)
  light = 0.52 + plumpness * 0.2 + max(facing, -0.5) * 0.5 + freshness * 1.15 + vein * 0.8
  gloss = saturate(facing * 1.3).powi(3) * 0.2 + freshness.powi(3) * 0.22 + vein * vein * 0.04

  // Shadows deepen a color as well as darken it, which keeps gold from turning to mud.
  (color * (color * 0.6 + 0.5)).mix(color, saturate(light * 2 - 1)) * light + gloss
}

// A wall has a beveled edge that reflects the colony, and casts a shadow away from the lamp.
fn wall_at(drawn: Maps, point: Vec2, pixel_size: F32) -> Rgba {
  inside = maps.read(drawn.relief, point).b
  lampward = maps.read(drawn.relief, point + toward_lamp * 1.2).b
  cover = smoothstep(-0.3, 0.3, (inside - 0.45) / pixel_size)
  bevel = smoothstep(1, 0.45, inside)
  face = porcelain * (1 - bevel * 0.5 + (inside - lampward) * 1.1)
    + maps.read(drawn.glow, point).rgb() * (bevel * 0.3)
  (face.max(black) * cover).with_alpha(max(cover, max(inside, lampward) * 0.8))
}

fn rim(point: Vec2, pixel_size: F32) -> Rgb {
  beyond = point.length() - dish_radius - 0.7
  facing = point.normalize_or_zero().dot(toward_lamp)
  glare = 0.12 + saturate(facing).powi(10) + saturate(-facing).powi(16) * 0.45
  edges = exp(-abs(beyond - 0.6) * 2.2) * 0.5 + exp(-abs(beyond - rim_width + 0.6) * 2.2)
  body = bare_agar + glass * (glare * (edges + 0.1))
  halo = bench + bare_agar * (smoothstep(rim_width + 7, rim_width - 3, beyond) * 0.5)
  body.mix(halo, smoothstep(-pixel_size, pixel_size, beyond - rim_width))
}
