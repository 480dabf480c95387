// A small, flat picture of a dish. It needs no GPU, so a worker can make it.
import shading { Vec2, round, vec2 }
import ../lab/plane
import ../rules/agar
import ../rules/dish { Dish }
import ../rules/lattice { Site }
import ../rules/strain { Strain }
import ./palette

// Each pixel is two cells wide, so no wall can fall between two.
pub const side = lattice.radius

const wall_color: u32 = 0xa2aab6ff
const plain_color: u32 = 0x141e2dff
const rich_color: u32 = 0x1d5252ff

// The red, green, blue and alpha of each pixel, row by row.
pub fn of(plate: Dish) -> List<u8> {
  var pixels = List<u8>(), shades = Map<Strain, u32>()
  for row in 0..side {
    for column in 0..side {
      site = site_under(vec2(F32(column), F32(row)))
      pixels.put_be32(match plate.ground[site] {
        :cell(id) => color_of(plate.tree.cells[id].strain, edit shades)
        :open => if plate.agar.food[site] > agar.plain { rich_color } else { plain_color }
        :wall => wall_color
        :glass => 0
      })
    }
  }

  pixels
}

// A shade is slow to work out, so each is remembered.
fn color_of(kind: Strain, edit shades: Map<Strain, u32>) -> u32 {
  if not shades.has(kind) {
    shades[kind] = palette.color_of(kind.dye, shade: kind.shade).rgba
  }

  shades.get(kind) else panic("it was just put there")
}

// Two corners of the picture are off the grid. They're glass, as site 0 is.
fn site_under(pixel: Vec2) -> Site {
  grid = plane.to_grid((pixel + 0.5) * 2 - plane.dish_radius).map(round)
  lattice.site_at(grid.x.to_int_clamped(), grid.y.to_int_clamped()) else 0
}
