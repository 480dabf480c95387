import shading { Vec2, vec2 }
import ../rules/mix { Mix }
import ./experiments { Experiment }
import ./marks { Mark }
import ./mutagen { Mutagen }
import ./plane
import ./samples { forked_dish }
import ./strokes { Stroke }
import ./tools { Tool, WallInTheWay }

test "the census counts cells, founders and each color's share of the edge" {
  counted = Census.of(forked_dish())
  expect (counted.cells, counted.founders.total(), counted.families, counted.clock)
    == (7, 2, 2, 300)
  expect counted.founders.counts == [0, 1, 1, 0, 0] and counted.edge.counts == [0, 1, 6, 0, 0]
  expect counted.edge.percent(:mint).round() == 86.0 and counted.mean_rate.round() == 102.0
}

test "a founder that's walled in has left the edge" {
  var plate = forked_dish()
  for site in lattice.neighbors(lattice.center - 5) { plate.set_wall(site, true) }
  expect Census.of(plate).families == 1 and Census.of(plate).edge.counts == [0, 0, 6, 0, 0]
}

test "a cell that has reached the rim is still on the edge" {
  var plate = Dish()
  at_rim = lattice.center + lattice.radius
  plate.add_founder(at_rim, strain.Strain { dye: :sky })
  for site in lattice.neighbors(at_rim) { plate.set_wall(site, true) }
  expect Census.of(plate).families == 1 and Census.of(plate).edge.counts == [0, 0, 0, 1, 0]
}

test "a dish is growing only while there's food that a cell can reach" {
  var plate = forked_dish()
  plate.set_food(lattice.center + 40, 3)
  expect not Census.of(plate).is_growing and Census.of(plate).food_left == 3
  plate.set_food(lattice.center + 5, 1)
  expect Census.of(plate).is_growing
  plate.set_wall(lattice.center + 5, true)
  expect not Census.of(plate).is_growing
}

test "heirs add up toward the founder" {
  expect heirs_of(forked_dish(), [5, 6]) == [2, 0, 2, 2, 1, 1, 1]
}

test "an empty dish has no shares" { expect Census.of(Dish()).edge.percent(:coral) == 0.0 }

test "a run ends an hour after its last birth" {
  var plate = forked_dish()
  for _ in 0..59 { plate.tick() }
  expect not Census.of(plate).is_over()
  plate.tick()
  expect Census.of(plate).is_over()
}

// A person uses a tool, and then waits for a while.
data Step { tool: Tool, from: u8, to: u8, ticks: u8 }

// These are close together and by the rim, so that cells, walls and glass often meet.
fn spot(number: u8) -> Vec2 { vec2(F32(number % 8) * 5 + 130, F32(number / 8 % 8) * 5) }

fn dish_after(seed: Int, steps: [Step], first: [Mark] = []) -> Dish {
  var run = samples.seeded(seed)
  Mark.wipe(Stroke.dot(spot(28), 20)).apply(edit run)
  for mark in first { mark.apply(edit run) }
  Mark.drop(Stroke.dot(spot(28), 4), Mix.even()).apply(edit run)
  for step in steps {
    made = step.tool.mark(
      spot(step.from),
      spot(step.to),
      run.dish,
      Mix.even(),
    ) catch WallInTheWay(_) {
      none
    }

    if made is some(mark) { mark.apply(edit run) }

    for _ in 0..step.ticks { run.tick(Mutagen { frequency: :common, changes_rate: true }) }
  }

  run.dish
}

// Walks out from a site, through cells but not walls, until it finds the glass or has nowhere to
// go.
fn can_reach_rim(plate: Dish, start: Int) -> Bool {
  var seen = Set.of([start]), done = 0
  while done < seen.size {
    for site in lattice.neighbors(seen.key_at(done)) {
      if plate.ground[site] is :glass { return true }
      if plate.ground[site] is not :wall { seen.add(site) }
    }

    done += 1
  }

  false
}

fn expect_a_plain_count(plate: Dish) {
  var edge = Tally {}, rates = List<Int>(), founders = Set<Size?>(), can_grow = false
  for id, cell in plate.tree.cells {
    around = lattice.neighbors(cell.site)
    if around.any(site => plate.ground[site] is :open and plate.agar.food[site] > 0) {
      can_grow = true
    }

    grew_to_a_wall = cell.parent is not none and around.any(site => plate.ground[site] is :wall)
    if around.any(site => plate.ground[site] is :open | :glass)
        or (grew_to_a_wall and not can_reach_rim(plate, cell.site)) {
      edge.counts[Int(cell.strain.dye)] += 1
      rates.push(cell.strain.rate)
      founders.add(plate.tree.line(id).last())
    }
  }

  counted = Census.of(plate)
  expect (counted.edge, counted.families, counted.is_growing) == (edge, founders.size, can_grow)
  expect (counted.mean_rate * F64(rates.size)).round() == F64(rates.sum())

  dabbed = plate.tree.cells.filter(cell => cell.parent is none)
  expect counted.founders.counts == Dye.all.map(dye => dabbed.count(cell => cell.strain.dye == dye))
}

test "the census agrees with a look round every cell" (seed: u32, steps: [Step; 6]) {
  set_time_limit(2m)
  expect_a_plain_count(dish_after(seed, steps))
}

// ## Pens

test "a full pen's edge is the cells along its wall" {
  counted = Census.of(samples.grown_out(:advantage, samples.square(Vec2.zero(), 80)).dish)
  expect (counted.cells, counted.edge.total()) == (27_655, 662)
}

// The larger squares run into the rim, and the steps may split a pen, open it or dab outside it.
test "the census agrees with a look round every cell, in and around a square of walls" (
  seed: u32,
  size: u8,
  steps: [Step; 6],
) {
  set_time_limit(2m)
  walls = samples.square(spot(28) - vec2(5, 0), F32(8 + size % 12))
  expect_a_plain_count(dish_after(seed, steps, first: walls))
}

fn mean_shares_in_a_pen(experiment: Experiment) -> List<F64> {
  edges = List.filled_by(200, seed => {
    Census.of(samples.grown_out(experiment, samples.square(Vec2.zero(), 80), seed: seed).dish).edge
  })

  Dye.all.map(dye => edges.sum(edge => edge.percent(dye)) / 200.0)
}

test "over many pens, an advantage shows in the result, and luck favors no color" {
  set_time_limit(5m)
  expect 30.0 < mean_shares_in_a_pen(:advantage)[Int(Dye.gold)] < 44.0
  expect mean_shares_in_a_pen(:luck).all(share => 16.0 < share < 24.0)
}

test "a pen's wall counts for the cells inside it, and not for those outside" {
  dabs = [
    Mark.drop(Stroke.dot(vec2(-70, 0), 8), samples.only(:gold)),
    Mark.drop(Stroke.dot(vec2(80, 0), 8), samples.only(:coral)),
  ]

  plate = samples.grown_out(:empty, samples.square(vec2(-70, 0), 30) + dabs).dish
  edge = Census.of(plate).edge
  expect edge.count_of(:gold) == count_beside(plate, :gold, :wall) > 150
  expect edge.count_of(:coral) == count_beside(plate, :coral, :glass) > 1000
  expect count_beside(plate, :coral, :wall) > 200
}

fn count_beside(plate: Dish, dye: Dye, kind: Ground) -> Int {
  plate.tree.cells.count(cell => {
    cell.strain.dye == dye and lattice.neighbors(cell.site).any(site => plate.ground[site] == kind)
  })
}

test "in a pen, a pillar counts as any other wall does" {
  pen = samples.square(Vec2.zero(), 80)
  bare = Census.of(samples.grown_out(:luck, pen).dish)
  plate = samples.grown_out(:luck, pen + [Mark.wall(Stroke.dot(vec2(55, 0), 9))]).dish
  expect Census.of(plate).edge.total() == Dye.all.sum(dye => count_beside(plate, dye, :wall))
  expect Census.of(plate).edge.total() > bare.edge.total() + 50
}

test "a gap opens a pen even when cells have filled it" {
  walls = samples.square(Vec2.zero(), 80) + [Mark.wipe(Stroke.dot(vec2(80, 0), 4))]
  plate = samples.grown_out(:luck, walls).dish
  expect Census.of(plate).edge.total() == Dye.all.sum(dye => count_beside(plate, dye, :glass))
}

test "no experiment comes with a pen" {
  var run = samples.poured(Experiment.all[each(0..Experiment.all.size)], [])
  run.inoculate(plane.sites_around(Vec2.zero(), 161), Mix.even(), 1.0)
  expect pens.among(run.dish, List.filled_by(run.dish.tree.cells.size, id => id)).is_empty()
}

test "founders that a wall shuts in don't count toward the edge or its families" {
  // Luck decides whether the wall shuts in any of the drop's, so one stands alone in its way.
  loner = Mark.lone_cell(lattice.center + 35, Mix.even())
  plate = samples.poured(:luck, [loner, samples.wall(vec2(-40, 0), vec2(40, 0))]).dish
  cells = plate.tree.cells
  expect pens.among(plate, [cells.size - 1]) == [cells.size - 1]
  facing_agar =
    cells.count(cell => lattice.neighbors(cell.site).any(site => plate.ground[site] is :open))
  expect (Census.of(plate).edge.total(), Census.of(plate).families) == (facing_agar, facing_agar)
}
