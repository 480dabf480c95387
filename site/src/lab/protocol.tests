import shading { vec2 }
import ../rules/mix { Mix }
import ./experiments { Experiment }
import ./samples { dab, luck, only, protocol_of, square, with_rate }
import ./strokes { Stroke }

const pillar = Mark.wall(Stroke.dot(vec2(0, 0), 9))

test "a run ends at the first count that finds it over, and its chart has every count" {
  penned = protocol_of(:empty, added: square(vec2(0, 0), 30) + [dab(0, Mix.even())])
  (grown, history) = (penned.grow(luck(1)), penned.chart(luck(1)))
  expect history.size > 30 and history.last() == Census.of(grown.dish)
  for k, counted in history {
    expect counted.clock == k * 20 and counted.is_over() == (k == history.size - 1)
  }
}

test "a seed gives the same dish each time, cell for cell, and another gives another" {
  gated = protocol_of(:gates, added: [Mark.cut(vec2(0, 58))])
  cells = gated.grow(luck(1)).dish.tree.cells
  expect gated.grow(luck(1)).dish.tree.cells == cells
  expect gated.grow(luck(2)).dish.tree.cells != cells
}

test "a run ends even if nothing can ever grow, and has nothing to chart" {
  buried = protocol_of(:empty, added: [dab(0, Mix.even()), pillar])
  expect buried.grow(luck(1)).dish.clock == 60 and buried.chart(luck(1)).is_empty()

  on_wall = protocol_of(:empty, added: [pillar, dab(0, Mix.even())])
  expect on_wall.grow(luck(1)).dish.tree.cells.is_empty() and on_wall.chart(luck(1)).is_empty()
}

test "with the same luck, a control is poured just as its dish is, but for the rates" {
  experiment = Experiment.all[each(0..Experiment.all.size)]
  fast = with_rate(only(:gold), :gold, 130)
  streak =
    Mark.streak(Stroke { from: vec2(40, 0), to: vec2(40, 20), radius: 8 }, fast, goes_on: true)
  given = protocol_of(experiment, added: [dab(-40, with_rate(Mix.even(), :sky, 70)), streak])
  (plate, level) = (given.pour(luck(1)).dish, given.control().pour(luck(1)).dish)
  expect level.ground == plate.ground and level.agar.food == plate.agar.food
  expect level.tree.cells.map(cell => cell.strain.dye)
    == plate.tree.cells.map(cell => cell.strain.dye)
  expect level.tree.cells.all(cell => cell.strain.rate == 100)
  expect plate.tree.cells.any(cell => cell.strain.rate == 130)
}

test "a control of one cell has new shades, and no other rate" {
  cells = protocol_of(:mutants).control().grow(luck(1)).dish.tree.cells
  expect cells.all(cell => cell.strain.rate == 100)
  expect cells.count(cell => cell.strain.mutations > 0) > 10_000
}

test "a color has the rates of the drops that have parts of it, each once" {
  fast = with_rate(only(:gold), :gold, 130)
  unused = with_rate(only(:coral), :gold, 75)
  given =
    protocol_of(:empty, added: [dab(0, fast), dab(20, unused), dab(40, only(:gold)), dab(60, fast)])
  expect given.dyes() == [:coral, :gold]
  expect given.rates_of(:gold) == [100, 130] and given.rates_of(:coral) == [100]
  expect protocol_of(:mutants).dyes() == [:sky] and protocol_of(:advantage).rates_of(:gold) == [115]
}

test "walls and the drops of an empty pipette have no yeast" {
  expect protocol_of(:empty, added: [pillar, dab(40, Mix { portions: [] })]).dyes().is_empty()
}
