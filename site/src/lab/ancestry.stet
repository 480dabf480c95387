// The ancestry of the cells that a person has touched.
import shading { Vec2 }
import ../rules/dish { Dish }
import ../rules/pedigree { Cell, CellId, Pedigree, founder_of, generation }
import ./plane

// Each branch runs from a touched cell back to where the two lines meet, or else to its founder.
// The trunk runs on from where they meet to the founder, and is empty if they don't meet.
pub data Trace { branches: List<List<Cell>> = [], meeting: Cell? = none, trunk: List<Cell> = [] }

// Whether the line starts at this cell, and goes from parent to parent without a gap.
pub spec fn climbs_from(cells: [Cell], line: [Cell], id: Int) -> Bool {
  line.size > 0 and cells.get(id) == line[0] and every k in 1..line.size {
    line[k - 1].parent is some(parent) and cells.get(parent) == line[k]
  }
}

pub spec fn ends_at_founder_of(cells: [Cell], line: [Cell], id: Int) -> Bool {
  line.last() is some(oldest)
    and oldest.parent is none
    and cells.get(founder_of(cells, id)) == oldest
}

pub fn Trace.of(tree: Pedigree, touched: [CellId]) -> Trace {
  spec cells = tree.cells
  spec shared = if touched is [a, b] { tree.common_ancestor(a, b) } else { none }

  claim result.meeting == shared.map(id => cells[id])
  claim if shared is some(id) {
    climbs_from(cells, result.trunk, id)
  } else {
    result.trunk.is_empty()
  }

  claim result.branches.size == touched.size
  claim every place, branch in result.branches { climbs_from(cells, branch, touched[place]) }
  claim every place, branch in result.branches {
    if shared is some(id) {
      branch.last() == cells[id] and ends_at_founder_of(cells, result.trunk, touched[place])
    } else {
      ends_at_founder_of(cells, branch, touched[place])
    }
  }

  // The page counts generations by a branch's steps.
  claim every place, branch in result.branches {
    in_trunk = if shared is some(id) { generation(cells, id) } else { 0 }
    branch.size - 1 == generation(cells, touched[place]) - in_trunk
  }

  meeting = if touched is [a, b] { tree.common_ancestor(a, b) } else { none }
  Trace {
    branches: touched.map(id => line_back_to(tree, id, meeting)),
    meeting: meeting.map(id => tree.cells[id]),
    trunk: meeting.map(id => line_back_to(tree, id, none)) else [],
  }
}

fn line_back_to(tree: Pedigree, id: CellId, oldest: CellId?) -> List<Cell> {
  tree.line(id, oldest: oldest).map(member => tree.cells[member])
}

pub fn Trace.touched(self) -> List<Cell> { @branches.filter_map(branch => branch.first()) }

pub fn Trace.founders(self) -> List<Cell> {
  if @trunk.last() is some(founder) { return [founder] }
  @branches.filter_map(branch => branch.last())
}

// The cells that get tags are the touched ones and their founders, of which kin have just one.
pub proof fn tags_are_on_the_right_cells(tree: Pedigree, touched: [CellId]) {
  claim if Trace.of(tree, touched) returns traced {
    traced.touched() == touched.map(id => tree.cells[id])
  }

  claim if Trace.of(tree, touched) returns traced {
    are_kin = traced.meeting is not none
    traced.founders().size == (if are_kin { 1 } else { touched.size })
      and every place, id in touched {
        traced.founders()[if are_kin { 0 } else { place }]
          == tree.cells.get(founder_of(tree.cells, id))
      }
  }
}

// The nearest cell to a point, if there's one within reach.
pub fn cell_near(plate: Dish, point: Vec2, reach: F32) -> CellId? {
  plane.sites_around(point, reach)
    .filter_map(site => plate.cell_at(site))
    .min_by(id => (plane.position(plate.tree.cells[id].site) - point).length())
}

// A second cell joins the first, a third starts over, and a miss lets go of them all.
pub fn after_touch(touched: [CellId], found: CellId?) -> List<CellId> {
  id = found else return []
  if touched is [first] and first != id { [first, id] } else { [id] }
}
