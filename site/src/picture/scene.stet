// The color of each point of the dish, from the bench that it stands on up to its rim.
import shading { Rgb, Vec2, abs, exp, noise, rgb, saturate, smoothstep }
import ../lab/plane { dish_radius }
import ./blobs { toward_lamp }
import ./colony { Colony }
import ./maps { Maps }

// This is the page's background too, so the canvas has no visible edge.
pub const bench = rgb(0.0030, 0.0044, 0.0080)
const bare_agar = rgb(0.007, 0.013, 0.026)
const glass = rgb(0.50, 0.66, 0.85)
const rim_width: F32 = 5

pub fn color_at(cells: Colony, drawn: Maps, point: Vec2, pixel_size: F32, hour: F32) -> Rgb {
  beyond = point.length() - dish_radius - 0.7
  if beyond > pixel_size { return rim(point, pixel_size) }

  yeast = cells.color_at(point, pixel_size, hour)
  agar(drawn, point)
    .mix(light_colony(yeast.rgb(), drawn, point), yeast.a)
    .mix(rim(point, pixel_size), smoothstep(-pixel_size, pixel_size, beyond))
}

// The agar catches the colony's glow, and curves up to meet the glass.
fn agar(drawn: Maps, point: Vec2) -> Rgb {
  sheen = 1 + point.dot(toward_lamp) / dish_radius * 0.35 + (noise(point * 1.3) - 0.5) * 0.1
  meniscus = exp((point.length() - dish_radius) / 5)
  bare_agar * (sheen + meniscus) + maps.read(drawn.glow, point).rgb() * 0.22
}

fn light_colony(color: Rgb, drawn: Maps, point: Vec2) -> Rgb {
  near = maps.read(drawn.relief, point + toward_lamp * 0.7)
  far = maps.read(drawn.relief, point - toward_lamp * 0.7)
  facing = (far.r - near.r) / 1.4
  freshness = (near.g + far.g) / 2
  gloss = saturate(facing * 1.3).powi(3) * 0.25
  color * (0.66 + max(facing, -0.5) * 0.6 + freshness * 0.9) + gloss + freshness.powi(2) * 0.16
}

fn rim(point: Vec2, pixel_size: F32) -> Rgb {
  beyond = point.length() - dish_radius - 0.7
  facing = point.normalize_or_zero().dot(toward_lamp)
  glare = 0.12 + saturate(facing).powi(10) + saturate(-facing).powi(16) * 0.45
  edges = exp(-abs(beyond - 0.6) * 2.2) * 0.5 + exp(-abs(beyond - rim_width + 0.6) * 2.2)
  body = bare_agar + glass * (glare * (edges + 0.1))
  halo = bench + bare_agar * (smoothstep(rim_width + 7, rim_width - 3, beyond) * 0.5)
  body.mix(halo, smoothstep(-pixel_size, pixel_size, beyond - rim_width))
}
