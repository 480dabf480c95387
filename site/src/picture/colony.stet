// The cells, as they're kept on the GPU. A cell never changes, so each is sent only once.
import gpu
import graphics { Grid }
import shading { Rgba, Vec2, black, mix, round, smoothstep, vec2 }
import ../lab/plane
import ../rules/lattice { site_count, width }
import ../rules/pedigree { Cell }
import ./blobs { Blob }

// `places` says where in `blobs` and `veins` each site's cell is. Place 0 is for the sites
// that have no cell.
pub type Colony {
  places: Grid<u32>,
  blobs: gpu.Buffer<Blob>,
  veins: gpu.Buffer<F32>,
  cells_sent: Size = 0,
}

pub fn Colony.new() -> Colony {
  Colony {
    places: Grid.filled(width, width, u32(0)),
    blobs: gpu.Buffer.filled(site_count + 1, Blob {}),
    veins: gpu.Buffer.filled(site_count + 1, F32(0)),
  }
}

pub fn Colony.catch_up(edit self, cells: [Cell]) {
  arrivals = cells[@cells_sent..]
  if arrivals.is_empty() { return }
  first_place = @cells_sent + 1
  @cells_sent = cells.size
  @blobs.write(first_place, arrivals.map(cell => Blob.of(cell, cell.parent.map(id => cells[id]))))
  sites = gpu.Buffer.of(arrivals.map(cell => u32(cell.site)))
  @places.cells.scatter(
    sites.size,
    (a, b) => max(a, b),
    k => (Int(sites.items()[k]), u32.wrap(first_place + k)),
  )
}

pub fn Colony.set_veins(edit self, strengths: [F32]) { @veins.write(1, strengths) }

pub fn Colony.blob_at(self, column: Int, row: Int) -> Blob {
  @blobs.items().get(Int(@places.at(column, row))) else Blob {}
}

pub fn Colony.vein_at(self, column: Int, row: Int) -> F32 {
  @veins.items().get(Int(@places.at(column, row))) else 0
}

const neighborhood: [Vec2; 7] = [
  vec2(0, 0), vec2(1, 0), vec2(0, 1), vec2(-1, 1), vec2(-1, 0), vec2(0, -1), vec2(1, -1),
]

// The cells' color at a point, and how much of a pixel that's `pixel_size` wide they cover.
pub fn Colony.color_at(self, point: Vec2, pixel_size: F32, hour: F32) -> Rgba {
  // From far away, cells swell to close the gaps between them, which would only shimmer.
  detail = smoothstep(0.4, 0.1, pixel_size)
  swelling = mix(1.5, 1, detail)
  nearest = plane.to_grid(point).map(round)

  // Where two cells overlap, the point belongs to the one that it's deeper inside.
  var color = black
  var depth: F32 = -9
  for step in neighborhood {
    blob = @blob_at((nearest.x + step.x).to_int_clamped(), (nearest.y + step.y).to_int_clamped())
    if blob.size == 0 { continue }
    within = blob.locate(point, hour, swelling)
    inside = 1 - within.length()
    color =
      color.mix(blob.shade(within, detail), smoothstep(-1.3, 1.3, (inside - depth) / pixel_size))
    depth = max(depth, inside)
  }

  color.with_alpha(smoothstep(-pixel_size, pixel_size, depth))
}
