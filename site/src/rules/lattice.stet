// The places where a cell can be. They're packed like a honeycomb, so that each has six neighbors
// at the same distance, and a colony grows round. Each row starts half a site to the right of the
// row above it.

pub const width = 384
pub const site_count = width * width
pub const center = width / 2 * width + width / 2

// The dish's radius, in cell widths.
pub const radius = 160

pub type Site = Int where 0 <= it < site_count

pub table Side | columns: Int | rows: Int {
  east         | 1            | 0
  south_east   | 0            | 1
  south_west   | -1           | 1
  west         | -1           | 0
  north_west   | 0            | -1
  north_east   | 1            | -1
}

pub fn column_of(site: Site) -> Int { site % width }
pub fn row_of(site: Site) -> Int { site / width }

pub fn is_inside(site: Site) -> Bool {
  (across, down) = (column_of(site) - column_of(center), row_of(site) - row_of(center))
  across * across + across * down + down * down <= radius * radius
}

pub fn site_at(column: Int, row: Int) -> Site? {
  claim (result is not none) == (0 <= column < width and 0 <= row < width)
  claim if result is some(site) { column_of(site) == column and row_of(site) == row }

  if 0 <= column < width and 0 <= row < width { row * width + column } else { none }
}

pub fn neighbor(site: Site, side: Side) -> Site? {
  claim if result is some(other) { are_adjacent(site, other) }

  site_at(column_of(site) + side.columns, row_of(site) + side.rows)
}

pub fn neighbors(site: Site) -> List<Site> {
  claim every other: Site { result.has(other) == are_adjacent(site, other) }

  Side.all.filter_map(side => neighbor(site, side))
}

// Adding these to a site of the dish gives its neighbors, several times as fast as `neighbors`
// does.
pub const strides = [-1, width - 1, -width, width, 1 - width, 1]

pub proof fn strides_lead_to_neighbors(site: Site) {
  require is_inside(site)

  claim every stride in strides { 0 <= site + stride < site_count }
  claim every other: Site { strides.has(other - site) == are_adjacent(site, other) }
}

// This says what it means to touch without the table of sides, so that it can judge that table.
pub spec fn are_adjacent(a: Site, b: Site) -> Bool {
  (across, down) = (column_of(a) - column_of(b), row_of(a) - row_of(b))
  across.abs() + down.abs() + (across + down).abs() == 2
}

// Each site that touches this one is on exactly one of its sides.
pub proof fn one_side_leads_there(site: Site, other: Site) {
  require are_adjacent(site, other)

  claim Side.all.count(side => neighbor(site, side) == other) == 1
}
