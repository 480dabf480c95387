// The cells that have been touched, and the panel and tags that tell their story.
import shading { Vec2 }
import ../lab/ancestry { Trace }
import ../lab/plane
import ../rules/pedigree { Cell, CellId }
import ./framing { Framing }
import ./tags { Kind, PictureSize, Tag, Way }
import ./viewer
import ./words

pub var touched: List<CellId> = []
pub var traced = Trace {}

pub var shows_survivors = false

// The lines are drawn backward through time as this goes from 0 to 1.
pub var progress: F32 = 0

const drawing_ms = 1100.0

pub fn touch(point: Vec2, reach: F32) {
  found = viewer.with_shown(shown => ancestry.cell_near(shown.dish, point, reach))
  trace_from(ancestry.after_touch(@touched, found))
  unroll()
}

pub fn trace_from(cells: [CellId]) {
  (@touched, @traced) = (cells, viewer.with_shown(shown => Trace.of(shown.dish.tree, cells)))
}

pub fn show_survivors(is_shown: Bool) { @shows_survivors = is_shown }

pub fn clear() { (@touched, @traced) = ([], Trace {}) }

action unroll() {
  restart if running

  @progress = 0
  start = await Window.next_frame()
  while @progress < 1 {
    now = await Window.next_frame()
    @progress = F32(min((now - start) / drawing_ms, 1.0))
  }
}

pub view Kinship() {
  <section class="kinship">
    <h2>"Ancestry"</h2>
    for place, cell in @traced.touched() key place {
      <p class="touched">
        <b>{words.letters[place]}</b>
        " {words.strain_name(cell.strain)}, {words.origin(cell)}"
      </p>
    }
    <p class="story" role="status">{words.kinship(@traced)}</p>
    <label>
      <input
        type="checkbox"
        role="switch"
        data-tip="Light only the ancestors of the edge"
        checked={edit @shows_survivors}
      />
      "Show all surviving lines"
    </label>
  </section>
}

pub view Tags(frame: Framing) {
  live shown = tags_of(@traced, frame, @progress == 1)
  live boxes = tags.lay_out(@shown, PictureSize {
    width: frame.width.to_int_clamped(),
    height: frame.height.to_int_clamped(),
  })

  for place, tag in @shown key place {
    box = @boxes[place]
    <div class="tag {tag.kind.name}" style.left="{tag.x}px" style.top="{tag.y}px">
      <span
        style.left="{F64(box.left) - tag.x}px"
        style.top="{F64(box.top) - tag.y}px"
        style.width="{box.width}px"
        style.line-height="{box.height}px"
      >
        {tag.text}
      </span>
    </div>
  }
}

// The far ends of the lines get their tags once the lines have reached them.
fn tags_of(lines: Trace, frame: Framing, is_unrolled: Bool) -> List<Tag> {
  var all = List<Tag>()
  for place, cell in lines.touched() {
    all.push(tag_on(cell, frame, :letter, words.letters[place], :above))
  }

  if not is_unrolled { return all }
  if lines.meeting is some(cell) {
    all.push(
      tag_on(cell, frame, :meeting, "lines meet", if is_upright(lines) { :right } else { :above })
    )
  }

  all + lines.founders().map(cell => tag_on(cell, frame, :founder, "founder", :below))
}

fn tag_on(cell: Cell, frame: Framing, kind: Kind, text: Str, prefers: Way) -> Tag {
  (x, y) = frame.pixel_of(plane.position(cell.site))
  Tag { kind, text, x, y, prefers }
}

// The meeting's tag goes beside lines that run up and down, so that it doesn't hide them.
fn is_upright(lines: Trace) -> Bool {
  from = lines.meeting else return false
  to = lines.touched().first() else return false
  course = (plane.position(to.site) - plane.position(from.site)).abs()
  course.y >= course.x
}
