// Where the sites are. Points are measured in cell widths from the center of the dish, with y
// running down.
import shading { Vec2, saturate, vec2 }
import ../rules/lattice { Site }

pub const row_height: F32 = 0.8660254
pub const dish_radius = F32(lattice.radius)
const middle = F32(lattice.width / 2)

// Turning by this much each time spreads points evenly over a disk.
pub const golden_angle: F32 = 2.39996

// A point on the grid is a column and a row, which needn't be whole.
pub fn from_grid(grid: Vec2) -> Vec2 {
  vec2(grid.x - middle + (grid.y - middle) / 2, (grid.y - middle) * row_height)
}

pub fn to_grid(point: Vec2) -> Vec2 {
  rows = point.y / row_height
  vec2(point.x - rows / 2, rows) + middle
}

pub fn position(site: Site) -> Vec2 {
  from_grid(vec2(F32(lattice.column_of(site)), F32(lattice.row_of(site))))
}

pub fn nearest_on_segment(point: Vec2, from: Vec2, to: Vec2) -> Vec2 {
  along = saturate((point - from).dot(to - from) / max((to - from).length_squared(), 0.0001))
  from.mix(to, along)
}

pub fn distance_to_segment(point: Vec2, from: Vec2, to: Vec2) -> F32 {
  (point - nearest_on_segment(point, from, to)).length()
}

// The sites that a round brush covers as it's drawn from one point to another.
pub fn sites_along(from: Vec2, to: Vec2, radius: F32) -> List<Site> {
  reach = radius / row_height + 1
  low = to_grid(from).min(to_grid(to)) - reach
  high = to_grid(from).max(to_grid(to)) + reach

  var sites = List<Site>()
  for row in on_grid(low.y)..=on_grid(high.y) {
    for column in on_grid(low.x)..=on_grid(high.x) {
      site = lattice.site_at(column, row) else panic("both are on the grid")
      if distance_to_segment(position(site), from, to) <= radius { sites.push(site) }
    }
  }

  sites
}

pub fn sites_around(point: Vec2, radius: F32) -> List<Site> { sites_along(point, point, radius) }

// There's none beyond the grid.
pub fn nearest_site(point: Vec2) -> Site? {
  sites_around(point, 1).min_by(site => (position(site) - point).length())
}

fn on_grid(coordinate: F32) -> Int { coordinate.to_int_clamped(0, lattice.width - 1) }
