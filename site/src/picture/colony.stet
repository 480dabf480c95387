// The cells, as they're kept on the GPU. A cell never changes, so each is sent only once.
import gpu
import graphics { Grid }
import shading { Rgba, Vec2, black, mix, random, round, smoothstep, vec2 }
import ../lab/plane
import ../rules/lattice { site_count, width }
import ../rules/pedigree { Cell }
import ./blobs { Blob }

// `places` says where in `blobs` each site's cell is. The first blob is an empty one, for the sites
// that have no cell. `grains` has an item for each cell that has been sent.
pub type Colony { blobs: gpu.Buffer<Blob>, places: Grid<u32>, grains: List<F32> = [] }

pub fn Colony.new() -> Colony {
  Colony {
    blobs: gpu.Buffer.filled(site_count + 1, Blob {}),
    places: Grid.filled(width, width, u32(0)),
  }
}

pub fn Colony.catch_up(edit self, cells: [Cell]) {
  arrivals = cells[@grains.size..]
  if arrivals.is_empty() { return }
  first_place = @grains.size + 1
  var new_blobs = List<Blob>()
  for cell in arrivals {
    grain = grain_of(cell, @grains)
    @grains.push(grain)
    new_blobs.push(Blob.of(cell, cell.parent.map(id => cells[id]), grain))
  }

  @blobs.write(first_place, new_blobs)
  sites = gpu.Buffer.of(arrivals.map(cell => u32(cell.site)))
  @places.cells.scatter(
    sites.size,
    (a, b) => max(a, b),
    k => (Int(sites.items()[k]), u32.wrap(first_place + k)),
  )
}

// A cell's grain is nearly its mother's, so families show as ridges.
fn grain_of(cell: Cell, grains: [F32]) -> F32 {
  inherited = cell.parent.map(id => grains[id]) else 0
  inherited * 0.985 + (random(cell.site + cell.born) - 0.5) * 0.45
}

pub fn Colony.blob_at(self, column: Int, row: Int) -> Blob {
  @blobs.items().get(Int(@places.at(column, row))) else Blob {}
}

const neighborhood: [Vec2; 7] = [
  vec2(0, 0), vec2(1, 0), vec2(0, 1), vec2(-1, 1), vec2(-1, 0), vec2(0, -1), vec2(1, -1),
]

// The cells' color at a point, and how much of a pixel that's `pixel_size` wide they cover.
pub fn Colony.color_at(self, point: Vec2, pixel_size: F32, hour: F32) -> Rgba {
  // From far away, cells swell to close the gaps between them, which would only shimmer.
  detail = smoothstep(0.4, 0.1, pixel_size)
  swelling = mix(1.5, 1, detail)
  nearest = plane.to_grid(point).map(round)

  // Where two cells overlap, the point belongs to the one that it's deeper inside.
  var color = black
  var depth: F32 = -9
  for step in neighborhood {
    blob = @blob_at((nearest.x + step.x).to_int_clamped(), (nearest.y + step.y).to_int_clamped())
    if blob.size == 0 { continue }
    within = blob.locate(point, hour, swelling)
    inside = 1 - within.length()
    color =
      color.mix(blob.shade(within, detail), smoothstep(-1.3, 1.3, (inside - depth) / pixel_size))
    depth = max(depth, inside)
  }

  color.with_alpha(smoothstep(-pixel_size, pixel_size, depth))
}
