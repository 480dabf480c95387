// The ancestry of the cells that a person has touched.
import shading { Vec2 }
import ../rules/dish { Dish }
import ../rules/pedigree { Cell, CellId, Pedigree }
import ./plane

// Each branch runs from a touched cell back to where the two lines meet, or else to its founder.
// The trunk runs on from where they meet to the founder, and is empty if they don't meet.
pub data Trace { branches: List<List<Cell>> = [], meeting: Cell? = none, trunk: List<Cell> = [] }

pub fn Trace.of(tree: Pedigree, touched: [CellId]) -> Trace {
  claim if touched is [a, b] {
    result.meeting == tree.common_ancestor(a, b).map(id => tree.cells[id])
  }

  meeting = if touched is [a, b] { tree.common_ancestor(a, b) } else { none }
  Trace {
    branches: touched.map(id => line_back_to(tree, id, meeting else 0)),
    meeting: meeting.map(id => tree.cells[id]),
    trunk: meeting.map(id => line_back_to(tree, id, 0)) else [],
  }
}

fn line_back_to(tree: Pedigree, id: CellId, oldest: CellId) -> List<Cell> {
  tree.line(id).filter(member => member >= oldest).map(member => tree.cells[member])
}

pub fn Trace.touched(self) -> List<Cell> { @branches.filter_map(branch => branch.first()) }

pub fn Trace.founders(self) -> List<Cell> {
  if @trunk.last() is some(founder) { return [founder] }
  @branches.filter_map(branch => branch.last())
}

// The nearest cell to a point, if there's one within reach.
pub fn cell_near(plate: Dish, point: Vec2, reach: F32) -> CellId? {
  plane.sites_around(point, reach)
    .filter_map(site => plate.cell_at(site))
    .min_by(id => (plane.position(plate.tree.cells[id].site) - point).length())
}

// A second cell joins the first, a third starts over, and a miss lets go of them all.
pub fn after_touch(touched: [CellId], found: CellId?) -> List<CellId> {
  id = found else return []
  if touched is [first] and first != id { [first, id] } else { [id] }
}
