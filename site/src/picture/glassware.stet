// Everything in the picture that isn't alive: the agar, the walls and the rim.
import shading { Rgb, Rgba, Vec2, abs, black, exp, noise, rgb, saturate, smoothstep, vec2 }
import ../lab/plane { dish_radius }
import ../rules/agar
import ./blobs { toward_lamp }
import ./maps { Maps }

// This is the page's background too, so the canvas has no visible edge.
pub const bench = rgb(0.0030, 0.0044, 0.0080)
const plain_agar = rgb(0.007, 0.013, 0.026)
const broth = rgb(0.008, 0.06, 0.06)
const sugar = rgb(0.9, 0.8, 0.5)
const porcelain = rgb(0.36, 0.40, 0.47)
const glass = rgb(0.50, 0.66, 0.85)
const rim_width: F32 = 5

// How far a point is past the inside of the rim.
pub fn beyond_rim(point: Vec2) -> F32 { point.length() - dish_radius - 0.3 }

// The agar catches the colony's glow, and curves up to meet the glass.
pub fn agar_at(drawn: Maps, point: Vec2) -> Rgb {
  sheen = 1 + point.dot(toward_lamp) / dish_radius * 0.35 + (noise(point * 1.3) - 0.5) * 0.1
  meniscus = exp(beyond_rim(point) / 5)
  plain_agar * (sheen + meniscus)
    + rich_food_at(drawn, point)
    + maps.read(drawn.glow, point).rgb() * 0.2
}

// Rich food glows a little, and has grains of sugar in it.
fn rich_food_at(drawn: Maps, point: Vec2) -> Rgb {
  richness = smoothstep(agar.plain, agar.rich, maps.read(drawn.relief, point).a)
  depth = smoothstep(agar.plain, agar.rich, maps.read(drawn.soft_relief, point).a)
  speckle = noise(point.rotate(vec2(0.8, 0.5))) * noise(point.rotate(vec2(0.4, 1)))
  broth * (depth * depth + richness * 0.3) + sugar * (richness * smoothstep(0.45, 0.8, speckle))
}

// A wall is rounded, reflects the colony at its foot, and casts a shadow away from the lamp.
pub fn wall_at(drawn: Maps, point: Vec2, pixel_size: F32) -> Rgba {
  inside = maps.read(drawn.relief, point).b
  cover = smoothstep(-0.3, 0.3, (inside - 0.48) / pixel_size)
  lampward = maps.read(drawn.soft_relief, point + toward_lamp * 2.5).b
  slope = maps.read(drawn.soft_relief, point - toward_lamp * 2.5).b - lampward
  bevel = inside - maps.read(drawn.relief, point + toward_lamp * 1.2).b
  foot = smoothstep(1, 0.45, inside)
  face = porcelain * (1 - foot * 0.4 + slope * 1.7 + bevel * 0.7)
    + maps.read(drawn.glow, point).rgb() * 0.35
  (face.max(black) * cover).with_alpha(max(cover, saturate(max(inside, lampward) * 1.1)))
}

pub fn rim_at(point: Vec2, pixel_size: F32) -> Rgb {
  beyond = beyond_rim(point)
  facing = point.normalize_or_zero().dot(toward_lamp)
  glare = 0.12 + saturate(facing).powi(10) + saturate(-facing).powi(16) * 0.45
  edges = exp(-abs(beyond - 0.6) * 2.2) * 0.5 + exp(-abs(beyond - rim_width + 0.6) * 2.2)
  body = plain_agar + glass * (glare * (edges + 0.1))
  halo = bench + plain_agar * (smoothstep(rim_width + 7, rim_width - 3, beyond) * 0.5)
  body.mix(halo, smoothstep(-pixel_size, pixel_size, beyond - rim_width))
}
