// A count of who holds the edge of the colony.
import ../rules/dish { Dish, Ground }
import ../rules/lattice { Site }
import ../rules/pedigree { CellId }
import ../rules/pens
import ../rules/strain { Dye }
import ./culture

// A dish that's growing is counted this often.
const ticks_per_count = 20

pub fn is_regular_count(clock: Int) -> Bool { clock % ticks_per_count == 0 }

// The number of cells of each dye, in the order of `Dye.all`.
pub data Tally { counts: List<Int> = List.filled(Dye.all.size, 0) }

pub fn Tally.count_of(self, dye: Dye) -> Int { @counts[Int(dye)] }
pub fn Tally.total(self) -> Int { @counts.sum() }

pub fn Tally.percent(self, dye: Dye) -> F64 { 100.0 * F64(@count_of(dye)) / F64(max(@total(), 1)) }

// `families` counts the founders that still have a descendant at the edge, and `mean_rate` is
// that of the cells there.
pub data Census {
  clock: Int = 0,
  cells: Int = 0,
  founders: Tally = Tally {},
  families: Int = 0,
  food_left: Int = 0,
  edge: Tally = Tally {},
  mean_rate: F64 = 0.0,
  is_growing: Bool = false,
  has_buds: Bool = false,
}

pub fn Census.of(plate: Dish) -> Census {
  claim result.cells == plate.tree.cells.size and result.food_left == plate.agar.food.sum()
  claim result.is_over() == is_over(plate)
  claim result.founders.total() == plate.tree.cells.count(cell => cell.parent is none)
  claim every dye: Dye { result.founders.counts[Int(dye)] == plate.founder_count(dye) }

  cells = plate.tree.cells
  at_edge = edge_of(plate)
  var edge = Tally {}
  for id in at_edge { edge.counts[Int(cells[id].strain.dye)] += 1 }

  var families = 0
  for id, count in heirs_of(plate, at_edge) {
    if count > 0 and cells[id].parent is none { families += 1 }
  }

  Census {
    clock: plate.clock,
    cells: cells.size,
    founders: founders_of(plate),
    families,
    food_left: plate.agar.left(),
    edge,
    mean_rate: F64(at_edge.sum(id => cells[id].strain.rate)) / F64(max(at_edge.size, 1)),
    has_buds: has_buds(plate),
    is_growing: is_growing(plate),
  }
}

fn founders_of(plate: Dish) -> Tally {
  var founders = Tally {}
  for cell in plate.tree.cells {
    if cell.parent is none { founders.counts[Int(cell.strain.dye)] += 1 }
  }

  founders
}

fn has_buds(plate: Dish) -> Bool {
  plate.tree.cells.last() is some(youngest) and plate.clock - youngest.born < culture.ticks_per_hour
}

fn is_growing(plate: Dish) -> Bool {
  plate.frontier.any(site => plate.ground[site] is :open and plate.agar.food[site] > 0)
}

// A dish has none if it has no yeast, or if all of it is walled in.
pub fn Census.has_edge(self) -> Bool { @edge.total() > 0 }

// A run is over once nothing can grow, and the last bud has had an hour to swell.
pub fn Census.is_over(self) -> Bool { not @is_growing and not @has_buds }

// The same, without the cost of a count.
pub fn is_over(plate: Dish) -> Bool { not is_growing(plate) and not has_buds(plate) }

// The clock only stops at a regular count, on the bench and in a trial alike. So an extra count, as
// for a pause, can't cut a run short.
pub fn Census.stops_clock(self) -> Bool { is_regular_count(@clock) and @is_over() }
pub fn stops_clock(plate: Dish) -> Bool { is_regular_count(plate.clock) and is_over(plate) }

// The cells that face open agar count. So do those that have reached the rim, or have grown to a
// wall in a pen, or else the fastest strain would seem to die out as it arrived. Outside pens,
// those that ran into a wall don't. This isn't given a cell's strain, so it can't depend on that.
spec fn is_at_edge(ground: [Ground], site: Site, was_born: Bool) -> Bool {
  touches(ground, site, [:open, :glass])
    or (was_born and touches(ground, site, [:wall]) and pens.is_in_pen(ground, site))
}

spec fn touches(ground: [Ground], site: Site, kinds: [Ground]) -> Bool {
  any other: Site {
    lattice.are_adjacent(site, other) and kinds.has(ground[other])
  }
}

pub fn edge_of(plate: Dish) -> List<CellId> {
  claim every id in result { id < plate.tree.cells.size }
  claim every id, cell in plate.tree.cells {
    result.has(id) == is_at_edge(plate.ground, cell.site, cell.parent is not none)
  }

  cells = plate.tree.cells
  born_at_walls =
    cells_touching(plate, [:wall]).into_list().filter(id => cells[id].parent is not none)
  penned = pens.among(plate, born_at_walls)

  var edge = cells_touching(plate, [:open, :glass])
  spec facing_out = edge
  for done, id in penned {
    invariant every other: CellId {
      edge.has(other) == (facing_out.has(other) or penned[..done].has(other))
    }

    edge.add(id)
  }

  edge.into_list()
}

fn cells_touching(plate: Dish, kinds: [Ground]) -> Set<CellId> {
  proved require every kind in kinds { kind is not :cell(_) }

  claim every id in result { id < plate.tree.cells.size }
  claim every id, cell in plate.tree.cells {
    result.has(id) == touches(plate.ground, cell.site, kinds)
  }

  var found = Set<CellId>()
  for site in plate.frontier {
    invariant every id in found {
      id < plate.tree.cells.size and touches(plate.ground, plate.tree.cells[id].site, kinds)
    }

    invariant every passed in plate.frontier {
      if not _rest.has(passed) and kinds.has(plate.ground[passed]) {
        has_cells_on(plate, found, lattice.neighbors(passed))
      }
    }

    if not kinds.has(plate.ground[site]) { continue }
    spec before = found
    around = lattice.neighbors(site)
    for done, other in around {
      invariant every id in found {
        id < plate.tree.cells.size and touches(plate.ground, plate.tree.cells[id].site, kinds)
      }

      invariant every id in before { found.has(id) }
      invariant has_cells_on(plate, found, around[..done])

      if plate.cell_at(other) is some(id) { found.add(id) }
    }
  }

  prove every id, cell in plate.tree.cells {
    every site: Site {
      if lattice.are_adjacent(cell.site, site) and kinds.has(plate.ground[site]) {
        plate.frontier.has(site) and lattice.neighbors(site).has(cell.site) and found.has(id)
      }
    }
  }

  found
}

spec fn has_cells_on(plate: Dish, found: Set<CellId>, sites: [Site]) -> Bool {
  every site in sites {
    if plate.ground[site] is :cell(id) { found.has(id) }
  }
}

// For each cell, how many cells of the edge descend from it, counting itself.
pub fn heirs_of(plate: Dish, edge: [CellId]) -> List<Int> {
  var heirs = List.filled(plate.tree.cells.size, 0)
  for id in edge { heirs[id] = 1 }
  plate.tree.add_up_lines(heirs)
}
