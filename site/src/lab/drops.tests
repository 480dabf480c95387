// How many founders each color has in a drop or a streak, and where they are.
import shading { Vec2, vec2 }
import ../rules/mix { Mix, Parts }
import ../rules/pedigree { Cell }
import ../rules/strain { Dye }
import ./census { Census }
import ./culture { Culture }
import ./experiments { Experiment }
import ./marks { Mark }
import ./plane
import ./remix
import ./samples { dab, grow_for, in_parts, only, poured, protocol_of }
import ./strokes { Stroke }
import ./tools { Tool }
import ./trial { Trial }

const two_to_one = in_parts([2, 1, 0, 0, 0])

fn founders(run: Culture) -> List<Int> { Census.of(run.dish).founders.counts }

fn is_measured(counts: [Int], pipette: Mix) -> Bool {
  Dye.all.all(dye => {
    (counts[Int(dye)] * pipette.total() - pipette.parts_of(dye) * counts.sum()).abs()
      < pipette.total()
  })
}

// The dish with the first luck at which just this many founders land.
fn landing(count: Int, experiment: Experiment, added: [Mark] = []) -> Culture {
  for seed in 0..2000 {
    run = poured(experiment, added, seed: seed)
    if run.dish.tree.cells.size == count { return run }
  }

  panic("that many land sometimes")
}

test "a dab of two parts to one has two thirds of Coral, however many land" {
  (count, coral, gold) = each((117, 78, 39), (118, 79, 39), (119, 79, 40))
  expect founders(landing(count, :empty, added: [dab(0, two_to_one)])) == [coral, gold, 0, 0, 0]
}

test "a drop is shared out among the founders that land on a sliver of bare agar" {
  (count, expected) = each((100, [3, 6, 13, 26, 52]), (3, [0, 0, 0, 1, 2]))
  sites = plane.sites_around(Vec2.zero(), 8)
  var run = samples.seeded(1)
  run.set_walls(sites[count..], true)
  run.inoculate(sites, in_parts([1, 2, 4, 8, 16]), 1.0)
  expect founders(run) == expected
}

test "an experiment's own drop is just what its pipette says" {
  expect founders(landing(1425, :luck)) == [285, 285, 285, 285, 285]
  run = landing(1422, :advantage)
  expect founders(run) == [316, 158, 316, 316, 316]
  expect run.dish.tree.cells.all(
    cell => cell.strain.rate == (if cell.strain.dye is :gold { 115 } else { 100 })
  )
}

test "every experiment's yeast is measured, with any mix" (
  parts: [Parts; 5],
  experiment: Experiment,
) {
  if parts.sum() == 0 { return }
  counts = founders(poured(:empty, experiment.layout(in_parts(parts))))
  expect is_measured(counts, in_parts(parts)) and (counts.sum() == 0) == (experiment is :empty)
}

test "a pillar takes no share of a dab, and the next dab is measured by itself" {
  var run = landing(70, :empty, added: [Mark.wall(Stroke.dot(vec2(9, 0), 9)), dab(0, two_to_one)])
  expect founders(run) == [47, 23, 0, 0, 0]
  run.inoculate(plane.sites_around(vec2(-80, 0), 8)[..120], only(:gold), 1.0)
  expect founders(run) == [47, 143, 0, 0, 0]
}

test "a dab that overlaps a colony or the glass is measured by what it adds" (
  seed: u32,
  parts: [Parts; 5],
  is_at_rim: Bool,
) {
  if parts.sum() == 0 { return }
  var run = poured(:luck, [], seed: seed)
  grow_for(edit run, 2)
  before = founders(run)
  dab(if is_at_rim { 163 } else { 32 }, in_parts(parts)).apply(edit run)
  added = List.filled_by(5, place => founders(run)[place] - before[place])
  expect 0 < added.sum() < 110 and is_measured(added, in_parts(parts))
}

// Each color expects 1,000 times the founders that are left over, give or take 35 at most.
test "equal colors are equally likely to get a founder that's left over" {
  set_time_limit(2m)
  count = each(1, 3, 9)
  sites = plane.sites_around(Vec2.zero(), 8)[..count]
  var extras = List.filled(5, 0)
  for seed in 0..5000 {
    var run = samples.seeded(seed)
    run.inoculate(sites, Mix.even(), 1.0)
    for place, own in founders(run) { extras[place] += own - count / 5 }
  }

  expect extras.all(extra => (extra - 1000 * (count % 5)).abs() < 160)
}

fn percent_coral(cells: [Cell], is_there: fn(Vec2) -> Bool) -> F64 {
  there = cells.filter(cell => is_there(plane.position(cell.site)))
  100.0 * F64(there.count(cell => cell.strain.dye is :coral)) / F64(there.size)
}

test "each run is measured afresh, and its colors are scattered all through the drop" {
  layout = remix.of(Experiment.luck.layout(Mix.even()), two_to_one)
  var totals = Set<Int>(), cells = List<Cell>()
  for seed in 0..100 {
    run = poured(:empty, layout, seed: seed)
    total = run.dish.tree.cells.size
    expect founders(run)[0] == (2 * total + 1) / 3
    totals.add(total)
    cells.extend(run.dish.tree.cells)
  }

  expect totals.size > 30
  expect 65.0 < percent_coral(cells, place => place.y < 0) < 68.0
  expect 65.0 < percent_coral(cells, place => place.x < 0) < 68.0
  expect 65.0 < percent_coral(cells, place => place.length() <= 14) < 68.0
}

test "Gold has a ninth of the founders in all 40 of a trial" {
  planned = Trial { title: "", given: protocol_of(:advantage), luck: samples.luck(0) }
  for turn in 0..trial.turn_count {
    (grown, seed) = planned.plan(turn)
    counts = founders(grown.pour(seed))
    expect counts.sum() > 1200 and (9 * counts[Int(Dye.gold)] - counts.sum()).abs() < 9
  }
}

// ## Streaks

const rare_gold = in_parts([20, 1, 0, 0, 0])

fn drag(edit run: Culture, from: F32, steps: Int) {
  for step in 0..steps {
    at = vec2(from + F32(step) / 2, 0)
    made = Tool.yeast.mark(at, at + vec2(0.5, 0), run.dish, rare_gold, goes_on: step > 0)
    (made else panic("the tool leaves a mark")).apply(edit run)
  }
}

test "a streak in steps of half a cell has its share of a rare color" {
  var run = poured(:empty, [], seed: each(0..5))
  drag(edit run, -120, 480)
  counts = founders(run)
  expect 2250 < counts.sum() < 2550 and 3 * counts.sum() < 100 * counts[1] < 7 * counts.sum()
}

// About five land each time, so rounding them would never give Gold one.
test "a drag follows the parts from its very start, even on a sliver of bare agar" {
  set_time_limit(2m)
  var gold = 0, total = 0
  for seed in 0..1000 {
    var run = samples.seeded(seed)
    run.set_walls(
      plane.sites_around(Vec2.zero(), 10).filter(site => plane.position(site).x > -7),
      true,
    )
    drag(edit run, 0, 1)
    gold += founders(run)[1]
    total += run.dish.tree.cells.size
  }

  expect 3000 < total < 8000 and 3 * total < 100 * gold < 7 * total
}
