// The figures and the chart of who holds the edge.
import ../lab/census { Census, Tally }
import ../picture/palette
import ../rules/strain { Dye }
import ./notebook
import ./viewer
import ./words

pub view Figures() {
  <dl class="figures">
    <div><dt>"Hour"</dt><dd id="hour">"{words.hour_of(viewer.latest.clock)}"</dd></div>
    <div><dt>"Cells"</dt><dd id="cells">{viewer.latest.cells.with_commas()}</dd></div>
    <div><dt>"Food left"</dt><dd id="food">{viewer.latest.food_left.with_commas()}</dd></div>
  </dl>
}

pub view Shares() {
  <section class="shares">
    <h2>"Who holds the edge"</h2>
    <svg
      class="chart"
      viewBox="0 0 100 100"
      preserveAspectRatio="none"
      role="img"
      aria-label="Each color's share of the edge over time"
    >
      for dye in Dye.all {
        <polygon points={band(viewer.history, dye)} fill={palette.color_of(dye)}/>
      }
    </svg>
    <ul class="legend">
      for dye in Dye.all {
        <li style.border-color={palette.color_of(dye)}>
          <small>"{dye.label} "</small>
          "{viewer.latest.edge.percent(dye).to_fixed(0)}%"
        </li>
      }
    </ul>
    <Founders founders={viewer.latest.founders}/>
    <p id="families">{words.survivors(viewer.latest)}</p>
    if viewer.latest.has_edge() {
      <p id="pace">{words.mean_rate(viewer.latest.mean_rate)}</p>
    }
  </section>
}

view Founders(founders: Tally) {
  if founders.total() == 0 { return }
  <p id="founders">
    "Founders:"
    for place, dye in Dye.all.filter(dye => founders.count_of(dye) > 0) key dye {
      if place > 0 { "," }
      " "
      <span>"{dye.label} {founders.count_of(dye).with_commas()}"</span>
    }
  </p>
}

pub view EarlierRuns() {
  if notebook.earlier_runs.is_empty() { return }
  <section class="runs">
    <h2>"Earlier runs"</h2>
    for place, outcome in notebook.earlier_runs key place {
      <div
        class="run"
        role="img"
        tabindex="0"
        aria-label={words.shares(outcome)}
        data-tip={words.shares(outcome)}
      >
        <div>
          if not outcome.has_edge() { <small>"Walled in, with no edge left"</small> }
          for dye in Dye.all {
            <span
              style.width="{outcome.edge.percent(dye)}%"
              style.background-color={palette.color_of(dye)}
            ></span>
          }
        </div>
        <small>"{words.hour_of(outcome.clock)} h"</small>
      </div>
    }
  </section>
}

// The chart has room for an ordinary run, and squeezes up for a longer one.
const usual_ticks = 3300

// The outline of a dye's band, which lies under those of the dyes before it.
fn band(history: [Census], dye: Dye) -> Text {
  ticks = max(history.last()?.clock else 0, usual_ticks)
  top = history.map(counted => corner(counted, Int(dye), ticks))
  bottom = history.map(counted => corner(counted, Int(dye) + 1, ticks))
  (top + bottom.reversed()).join(" ")
}

fn corner(counted: Census, dyes_above: Int, ticks: Int) -> Text {
  x = 100.0 * F64(counted.clock) / F64(ticks)
  y = Dye.all[..dyes_above].sum(dye => counted.edge.percent(dye))
  "{x.to_fixed(1)},{y.to_fixed(1)}"
}
