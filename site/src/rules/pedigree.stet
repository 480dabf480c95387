// The family tree of every cell in the dish.
import ./lattice { Site }
import ./strain { Strain }

// Cells are numbered in the order of their births.
pub type CellId = Size

// A founder came from the pipette, and so has no parent in the dish. `born` is a tick of the clock.
pub data Cell { site: Site, parent: CellId?, strain: Strain, born: Size }

pub type Pedigree { pub readonly cells: List<Cell> }
  // A parent comes before its child, and touches it.
  claim every id, cell in @cells {
    if cell.parent is some(parent) {
      parent < id and lattice.are_adjacent(cell.site, @cells[parent].site)
    }
  }
  // A cell with a higher number is never older.
  claim every later in 0..@cells.size {
    every earlier in 0..later { @cells[earlier].born <= @cells[later].born }
  }

pub fn Pedigree.new() -> Pedigree { Pedigree { cells: [] } }

pub fn Pedigree.add(edit self, cell: Cell) {
  proved require every older in @cells { older.born <= cell.born }
  proved require if cell.parent is some(parent) {
    parent < @cells.size and lattice.are_adjacent(cell.site, @cells[parent].site)
  }

  claim @cells == old @cells + [cell]

  @cells.push(cell)
}

// A cell counts as descending from itself, so a mother's line meets her daughter's at the mother.
pub spec fn descends(cells: [Cell], id: Int, ancestor: Int) -> Bool {
  decreases max(id, 0)
  claim if result { ancestor <= id }

  if not 0 <= id < cells.size { return false }
  if id == ancestor { return true }
  cells[id].parent is some(parent) and parent < id and descends(cells, parent, ancestor)
}

pub spec fn is_shared(cells: [Cell], a: Int, b: Int, ancestor: Int) -> Bool {
  descends(cells, a, ancestor) and descends(cells, b, ancestor)
}

// The number of births between a cell's founder and the cell.
pub spec fn generation(cells: [Cell], id: Int) -> Int {
  decreases max(id, 0)

  if cells.get(id)?.parent is some(parent) and parent < id {
    generation(cells, parent) + 1
  } else {
    0
  }
}

pub spec fn founder_of(cells: [Cell], id: Int) -> Int {
  decreases max(id, 0)

  if cells.get(id)?.parent is some(parent) and parent < id { founder_of(cells, parent) } else { id }
}

// The cell, then its parent, and so on back to a founder, or to `oldest` if that's on the way.
pub fn Pedigree.line(self, id: CellId, oldest: CellId? = none) -> List<CellId> {
  require id < @cells.size

  claim result.size > 0 and result[0] == id
  claim every member in result { member < @cells.size }
  claim every k in 1..result.size { @cells[result[k - 1]].parent == result[k] }
  claim every k, member in result { generation(@cells, member) == generation(@cells, id) - k }
  claim every member in result { founder_of(@cells, member) == founder_of(@cells, id) }
  claim if oldest is some(ancestor) and descends(@cells, id, ancestor) {
    result[result.size - 1] == ancestor
  } else {
    @cells[result[result.size - 1]].parent is none
  }

  var line: List<CellId> = [id]
  var reached = id
  while reached != oldest and @cells[reached].parent is some(parent) {
    invariant line.size > 0 and line[line.size - 1] == reached
    invariant if oldest is some(ancestor) {
      descends(@cells, reached, ancestor) == descends(@cells, id, ancestor)
    }

    line.push(parent)
    reached = parent
  }

  line
}

// The most recent ancestor that two cells share, or none if they come from different founders.
pub fn Pedigree.common_ancestor(self, a: CellId, b: CellId) -> CellId? {
  require a < @cells.size and b < @cells.size

  claim terminates
  claim if result is some(found) { is_shared(@cells, a, b, found) }

  // Any other ancestor that they share is further back on the same line, and was born no later.
  claim every other in 0..@cells.size {
    if is_shared(@cells, a, b, other) {
      result is some(found)
        and descends(@cells, found, other)
        and @cells[other].born <= @cells[found].born
    }
  }

  // The younger of two cells can't be the other's ancestor, so it's the one to step back from.
  var left = a, right = b
  while left != right {
    decreases left + right
    invariant every other in 0..@cells.size {
      is_shared(@cells, a, b, other) == is_shared(@cells, left, right, other)
    }

    if left > right { left = try @cells[left].parent } else { right = try @cells[right].parent }
  }

  left
}

// Given a number for each cell, adds to it those of all the cell's descendants.
pub fn Pedigree.add_up_lines(self, take counts: List<Int>) -> List<Int> {
  for id, cell in reverse @cells {
    if cell.parent is some(parent) { counts[parent] += counts[id] }
  }

  counts
}
