// How each color did in a trial, and what that means.
import fields
import extra/data_table
import ../lab/scores { least_for_better, most_for_worse, pair_count, tray_size }
import ../lab/trial { Standing, Tray, Trial }
import ../picture/palette
import ../rules/strain { Dye }
import ./words

data Row { dye: Dye }
Row is fields.Fields

table Column | label: Str {
  color      | "Color"
  dots       | "Final share of the edge in each dish"
  mean       | "Mean share"
  leads      | "Led in"
  losses     | "Had none in"
  verdict    | "Verdict"
}

pub view Standings(shown: Trial) {
  live columns = Column.all
    .filter(column => column is not :verdict or shown.is_complete())
    .map(
      column => data_table.column(column.name, column.label, cell_class: "wrap", has_data: false)
    )
  live rows = shown.given.dyes().map(dye => Row { dye })
  live colors = data_table.table(@rows, row => row.dye.name, @columns)

  <data_table.Table table={@colors} label="How each color did" class="standings">
    view cell(row, field) {
      column = Column.from_name(field) else panic("it's one of the columns")
      <Entry shown={shown} dye={row.dye} column={column}/>
    }
  </data_table.Table>
}

view Entry(shown: Trial, dye: Dye, column: Column) {
  <div class="entry {column.name} {dye.name}" style.--dye={palette.color_of(dye)}>
    match column {
      :color => {
        <strong>"{dye.label} "</strong>
        <span>{words.rates(shown.given.rates_of(dye))}</span>
      }
      :verdict => if shown.score(dye) is some(score) {
        <strong class={score.verdict().name}>"{score.verdict().label} "</strong>
        <span>{words.score(score)}</span>
      }
      :dots => {
        for tray in Tray.all {
          <Dots tray={tray} percents={shown.standing(tray, dye).percents}/>
        }
        <div class="scale" aria-hidden="true">
          for percent in 0..=100 by 25 { <small style.left="{percent}%">"{percent}%"</small> }
        </div>
      }
      :mean | :leads | :losses => for tray in Tray.all {
        <p><small>{tray.label}</small>" {figure(shown.standing(tray, dye), column)}"</p>
      }
    }
  </div>
}

fn figure(standing: Standing, column: Column) -> Text {
  mean = standing.mean else return "–"
  match column {
    :leads => "{standing.leads} of {standing.percents.size}"
    :losses => "{standing.losses} of {standing.percents.size}"
    else => "{mean.to_fixed(0)}%"
  }
}

// Each dish has a height of its own, so that equal shares don't hide each other.
view Dots(tray: Tray, percents: [F64]) {
  <div class="lane of-{tray.name}" role="img" aria-label={words.dots(tray, percents)}>
    <small>{tray.label}</small>
    for place, percent in percents key place {
      <i style.left="{percent}%" style.top="{place * 7 % tray_size * 100 / (tray_size - 1)}%"></i>
    }
  </div>
}

pub view Explanation() {
  <div class="explanation">
    <div>
      <h3>"What's a control?"</h3>
      <p>
        "It's the same dish with every advantage taken away. All its founders grow at 100%, and no mutation can change that. So the controls show what happens without a difference in growth rates."
      </p>
    </div>
    <div>
      <h3>"What's the score?"</h3>
      <p>
        "Each dish is matched with each control, which makes {pair_count} pairs. A color scores one for each pair where it has more of the edge in the dish, and a half for a tie. If no color has an advantage, expect about {pair_count / 2}. At {least_for_better} or more it did better, and at {most_for_worse} or less it did worse. There are scores only once a trial has finished."
      </p>
    </div>
    <div>
      <h3>"How sure is it?"</h3>
      <p>
        "Luck alone gives some color “better” or “worse” in under 2% of trials. But a small advantage can go unseen, so “no clear difference” doesn't prove that there's none. And since the colors share one edge, a color can do worse just because another did better."
      </p>
    </div>
  </div>
}
