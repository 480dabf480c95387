// A close view of single cells. It shows what's under the pointer, or else follows the edge.
import browser
import shading { Camera2d, Vec2, exp, vec2 }
import ../lab/plane
import ../rules/pedigree { Cell }
import ./hand
import ./viewer

pub var screen: HTMLCanvasElement? = none
var focus = Vec2.zero()

const cells_high: F32 = 15

// The newest cells are all at the edge, and this many are enough to line it.
const newest_count = 500

pub fn follow(seconds: F32) {
  if hand.hover is some(point) and point.length() < plane.dish_radius {
    @focus = point
  } else if viewer.with_shown(shown => nearest_bud(shown.dish.tree.cells, @focus)) is some(bud) {
    @focus = bud.mix(@focus, exp(-seconds * 1.5))
  }
}

fn nearest_bud(cells: [Cell], point: Vec2) -> Vec2? {
  cells[max(cells.size - newest_count, 0)..]
    .map(cell => plane.position(cell.site))
    .min_by(bud => (bud - point).length_squared())
}

pub fn camera(canvas: HTMLCanvasElement) -> Camera2d {
  size = vec2(F32(canvas.width) / F32(max(canvas.height, 1)), 1) * cells_high
  Camera2d { top_left: @focus - size / 2, size }
}

pub view Microscope() {
  <section>
    <h2>"Microscope"</h2>
    <canvas
      id="microscope"
      role="img"
      aria-label="Single cells, close up"
      on.mount={@screen = element}
    ></canvas>
  </section>
}
