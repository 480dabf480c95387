// Each cell is put one site to the east of its parent.
fn family(parents: [CellId?]) -> Pedigree {
  var tree = Pedigree()
  for id, parent in parents {
    site = if parent is some(known) { tree.cells[known].site + 1 } else { 0 }
    tree.add(Cell { site, parent, strain: Strain { dye: :coral }, born: id })
  }

  tree
}

//   0 ─ 2 ─ 3 ─ 6        1 ─ 5
//       └── 4 ─ 7 ─ 8
fn two_families() -> Pedigree { family([none, none, 0, 2, 2, 1, 3, 4, 7]) }

test "a line runs from a cell back to its founder" {
  expect two_families().line(8) == [8, 7, 4, 2, 0]
  expect two_families().line(1) == [1]
}

test "a line stops early at an ancestor, but not at a cousin or a stranger" {
  expect two_families().line(8, oldest: 4) == [8, 7, 4]
  expect two_families().line(8, oldest: 8) == [8]
  expect two_families().line(8, oldest: each(3, 5)) == [8, 7, 4, 2, 0]
}

test "cousins meet at their most recent ancestor, and not at their founder" {
  expect two_families().common_ancestor(6, 8) == 2
  expect two_families().common_ancestor(8, 6) == 2
}

test "a cell meets its own descendant at itself" {
  expect two_families().common_ancestor(4, 8) == 4
  expect two_families().common_ancestor(8, 8) == 8
}

test "the lines of different founders never meet" {
  expect two_families().common_ancestor(5, 8) is none
}

test "the common ancestor is the first cell that's on both lines" (picks: [u8; 40], a: u8, b: u8) {
  tree = family(List.filled_by(40, id => CellId.of(id - 1 - Int(picks[id]) % 5)))
  (left, right) = (Int(a) % 40, Int(b) % 40)
  shared = tree.line(left).first_where(id => tree.line(right).has(id))
  expect tree.common_ancestor(left, right) == shared
}

expect two_families().add_up_lines(List.filled(9, 1)) == [7, 2, 6, 2, 3, 1, 1, 2, 1]
