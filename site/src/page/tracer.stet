// The cells that have been touched, and the panel and tags that tell their story.
import shading { Vec2 }
import ../lab/ancestry { Trace }
import ../lab/plane
import ../rules/pedigree { Cell, CellId }
import ./bench
import ./framing { Framing }
import ./words

var touched: List<CellId> = []
pub var traced = Trace {}

pub var shows_survivors = false

// The lines are drawn backward through time as this goes from 0 to 1.
pub var progress: F32 = 0

const drawing_ms = 1100.0

pub fn touch(point: Vec2, reach: F32) {
  @touched = ancestry.after_touch(@touched, ancestry.cell_near(bench.current.dish, point, reach))
  @traced = Trace.of(bench.current.dish.tree, @touched)
  unroll()
}

pub fn show_survivors(is_shown: Bool) { @shows_survivors = is_shown }

pub fn clear() { (@touched, @traced) = ([], Trace {}) }

action unroll() {
  restart if running

  @progress = 0
  start = await Window.next_frame()
  while @progress < 1 {
    now = await Window.next_frame()
    @progress = F32(min((now - start) / drawing_ms, 1.0))
  }
}

pub view Kinship() {
  <section class="kinship">
    <h2>"Ancestry"</h2>
    for place, cell in @traced.touched() key place {
      <p class="touched">
        <b>{words.letters[place]}</b>
        " {words.strain_name(cell.strain)}, {words.origin(cell)}"
      </p>
    }
    <p class="story" role="status">{words.kinship(@traced)}</p>
    <label>
      <input type="checkbox" role="switch" data-tip="Light only the ancestors of the edge" checked={edit @shows_survivors}/>
      "Show all surviving lines"
    </label>
  </section>
}

pub view Tags(frame: Framing) {
  for place, cell in @traced.touched() key place {
    <Tag frame={frame} cell={cell}>{words.letters[place]}</Tag>
  }
  if @progress == 1 {
    from_the_left = @traced.founders().sorted_by(founder => plane.position(founder.site).x)
    for place, cell in from_the_left key place {
      <Tag frame={frame} cell={cell} class="founder">"founder"</Tag>
    }
    if @traced.meeting is some(cell) {
      <Tag frame={frame} cell={cell} class="meeting" class.beside={is_upright(@traced)}>
        "lines meet"
      </Tag>
    }
  }
}

// The meeting's tag goes beside lines that run up and down, so that it doesn't hide them.
fn is_upright(lines: Trace) -> Bool {
  from = lines.meeting else return false
  to = lines.touched().first() else return false
  course = (plane.position(to.site) - plane.position(from.site)).abs()
  course.y >= course.x
}

view Tag(frame: Framing, cell: Cell, children: view(), ...div) {
  live at = frame.pixel_of(plane.position(cell.site))

  <div class="tag" style.left="{@at.0}px" style.top="{@at.1}px" ...><span>children()</span></div>
}
