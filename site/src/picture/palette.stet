// The strains' colors. The picture and the panels both take theirs from here.
import colors
import shading { Rgb }
import ../rules/strain { Dye, Shade, widest_turn }

// Yellow has to be light to look yellow, and red has to be darker not to look pink.
table lightness_of(dye: Dye) -> Int {
  :coral  => 68
  :gold   => 85
  :mint   => 78
  :sky    => 68
  :violet => 62
}

const chroma = 0.165

// A color that a screen can't show changes hue as it's clamped, which mustn't take it past the
// limit.
pub fn color_of(dye: Dye, shade: Shade = Shade {}) -> colors.Color {
  var turn = shade.hue
  loop {
    hue = F64(dye.hue + turn).to_radians()
    lightness = F64(lightness_of(dye) + shade.lightness) / 100.0
    color = colors.oklab(lightness, chroma * hue.cos(), chroma * hue.sin())
    if turn == 0 or is_in_family(color, dye) { return color }
    turn += if turn > 0 { -1 } else { 1 }
  }
}

fn is_in_family(color: colors.Color, dye: Dye) -> Bool {
  (_, a, b) = color.to_oklab()
  (b.atan2(a) - F64(dye.hue).to_radians()).cos() >= F64(widest_turn).to_radians().cos()
}

pub fn light_of(dye: Dye, shade: Shade) -> Rgb { shading.srgb(color_of(dye, shade).rgba >> 8) }
