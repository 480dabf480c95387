import shading { Vec2, vec2 }
import ../rules/strain { Dye, Rate }
import ./experiments { Experiment }
import ./plane
import ./samples { dab, only, with_rate }
import ./strokes { Stroke }

test "dabs that were alike take the whole mix, and the rest stays as it was" {
  pillar = Mark.wall(Stroke.dot(vec2(40, 0), 9))
  gold = with_rate(only(:gold), :gold, 130)
  expect of([dab(-40, Mix.even()), pillar], gold) == [dab(-40, gold), pillar]
}

test "dabs that differed only in their rates were alike" {
  layout = [dab(-40, only(:gold)), dab(40, with_rate(only(:gold), :gold, 130))]
  expect of(layout, only(:sky)) == [dab(-40, only(:sky)), dab(40, only(:sky))]
}

test "dabs that differed keep their parts, and take the rate of a color that has none" {
  layout = [dab(-40, with_rate(only(:gold), :gold, 130)), dab(40, only(:coral))]
  expect not has_one_recipe(layout)
  expect of(layout, with_rate(only(:coral), :gold, 90))
    == [dab(-40, with_rate(only(:gold), :gold, 90)), dab(40, with_rate(only(:coral), :gold, 90))]
}

test "an experiment's own drop is one of the drops" {
  layout = Experiment.luck.layout(Mix.even())
  expect has_one_recipe(layout + [dab(80, Mix.even())])
  expect not has_one_recipe(layout + [dab(80, only(:gold))])
}

test "an experiment with nothing added is set up afresh with the mix" {
  experiment = Experiment.all[each(0..Experiment.all.size)]
  pipette = with_rate(only(:mint), :mint, 120)
  expect of(experiment.layout(experiment.mix()), pipette) == experiment.layout(pipette)
}

test "every founder has the pipette's rate, and its own drop's color if they differed" (
  dyes: [Dye; 3],
  rates: [Rate; 5],
) {
  streak = Stroke { from: vec2(0, 0), to: vec2(0, 20), radius: 8 }
  layout = [
    dab(-40, with_rate(only(dyes[0]), dyes[0], 77)),
    Mark.streak(streak, only(dyes[1]), goes_on: true),
    Mark.lone_cell(plane.sites_around(vec2(40, 0), 0.5)[0], only(dyes[2])),
  ]

  var pipette = only(:violet)
  for dye in Dye.all { pipette = with_rate(pipette, dye, rates[Int(dye)]) }
  founders = samples.poured(:empty, of(layout, pipette)).dish.tree.cells
  expect founders.size > 150
  for founder in founders {
    x = plane.position(founder.site).x
    own = dyes[if x < -20 { 0 } else if x < 20 { 1 } else { 2 }]
    expect founder.strain.dye == (if dyes[0] == dyes[1] == dyes[2] { :violet } else { own })
    expect founder.strain.rate == rates[Int(founder.strain.dye)]
  }
}
