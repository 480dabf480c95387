import shading { Vec2 }
import ../lab/samples

test "the ink joins each cell to its parent, and has the shared color from the meeting on" {
  tree = samples.forked_dish().tree
  places: List<Vec2> = tree.cells.map(cell => plane.position(cell.site))
  drawn = of_trace(Trace.of(tree, [6, 5]), 1).map(piece => {
    (places.find(piece.from) else -1, places.find(piece.to) else -1, piece.color == shared_color)
  })

  steps = drawn.filter(((from, to, _)) => from != to).sorted()
  expect steps == [(2, 0, true), (3, 2, true), (4, 3, false), (5, 3, false), (6, 4, false)]

  dots = drawn.filter(((from, to, _)) => from == to).sorted()
  expect dots == [(0, 0, false), (3, 3, true), (5, 5, false), (6, 6, false)]
}
