// A count of who holds the edge of the colony.
import ../rules/dish { Dish }
import ../rules/lattice
import ../rules/pedigree { CellId }
import ../rules/strain { Dye }
import ./culture

// The number of cells of each dye, in the order of `Dye.all`.
pub data Tally { counts: List<Int> = List.filled(Dye.all.size, 0) }

pub fn Tally.total(self) -> Int { @counts.sum() }

pub fn Tally.percent(self, dye: Dye) -> F64 {
  100.0 * F64(@counts[Int(dye)]) / F64(max(@total(), 1))
}

// `families` counts the founders that still have a descendant at the edge, and `mean_rate` is
// that of the cells there.
pub data Census {
  clock: Int = 0,
  cells: Int = 0,
  founders: Int = 0,
  families: Int = 0,
  food_left: Int = 0,
  edge: Tally = Tally {},
  mean_rate: F64 = 0.0,
  is_growing: Bool = false,
  has_buds: Bool = false,
}

pub fn Census.of(plate: Dish) -> Census {
  claim result.cells == plate.tree.cells.size and result.food_left == plate.agar.food.sum()
  claim result.founders == plate.tree.cells.count(cell => cell.parent is none)

  cells = plate.tree.cells
  at_edge = edge_of(plate)
  var edge = Tally {}
  for id in at_edge { edge.counts[Int(cells[id].strain.dye)] += 1 }

  var families = 0
  for id, count in heirs_of(plate, at_edge) {
    if count > 0 and cells[id].parent is none { families += 1 }
  }

  Census {
    clock: plate.clock,
    cells: cells.size,
    founders: cells.size - plate.agar.eaten,
    families,
    food_left: plate.agar.left(),
    edge,
    mean_rate: F64(at_edge.sum(id => cells[id].strain.rate)) / F64(max(at_edge.size, 1)),
    has_buds: cells.last() is some(youngest)
      and plate.clock - youngest.born < culture.ticks_per_hour,
    is_growing: plate.frontier.any(
      site => plate.ground[site] is :open and plate.agar.food[site] > 0
    ),
  }
}

// A run is over once nothing can grow, and the last bud has had an hour to swell.
pub fn Census.is_over(self) -> Bool { not @is_growing and not @has_buds }

// The cells that face open agar. Those that have reached the rim count too, or else the fastest
// strain would seem to die out as it arrived. Those that ran into a wall don't.
pub fn edge_of(plate: Dish) -> List<CellId> {
  var edge = Set<CellId>()
  for site in plate.frontier {
    if plate.ground[site] is :wall { continue }
    for other in lattice.neighbors(site) {
      if plate.cell_at(other) is some(id) { edge.add(id) }
    }
  }

  edge.into_list()
}

// For each cell, how many cells of the edge descend from it, counting itself.
pub fn heirs_of(plate: Dish, edge: [CellId]) -> List<Int> {
  var heirs = List.filled(plate.tree.cells.size, 0)
  for id in edge { heirs[id] = 1 }
  plate.tree.add_up_lines(heirs)
}
