// The strains' colors. The picture and the panels both take theirs from here.
import colors
import shading { Rgb }
import ../rules/strain { Dye, Shade }

// Yellow has to be light to look yellow, and red has to be darker not to look pink.
table lightness_of(dye: Dye) -> Int {
  :coral  => 68
  :gold   => 85
  :mint   => 78
  :sky    => 68
  :violet => 62
}

const chroma = 0.165

pub fn color_of(dye: Dye, shade: Shade = Shade {}) -> colors.Color {
  hue = F64(dye.hue + shade.hue).to_radians()
  lightness = F64(lightness_of(dye) + shade.lightness) / 100.0
  colors.oklab(lightness, chroma * hue.cos(), chroma * hue.sin())
}

pub fn light_of(dye: Dye, shade: Shade) -> Rgb { shading.srgb(color_of(dye, shade).rgba >> 8) }
