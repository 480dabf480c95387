import shading { Vec2, vec2 }
import ../rules/mix { Mix }
import ./marks { Mark, Stroke }
import ./mutagen { Mutagen }
import ./samples { forked_dish }
import ./tools { Tool }

test "the census counts cells, founders and each color's share of the edge" {
  counted = Census.of(forked_dish())
  expect (counted.cells, counted.founders, counted.families, counted.clock) == (7, 2, 2, 300)
  expect counted.edge.counts == [0, 1, 6, 0, 0]
  expect counted.edge.percent(:mint).round() == 86.0 and counted.mean_rate.round() == 102.0
}

test "a family that's walled in has left the edge" {
  var plate = forked_dish()
  for site in lattice.neighbors(lattice.center - 5) { plate.set_wall(site, true) }
  expect Census.of(plate).families == 1 and Census.of(plate).edge.counts == [0, 0, 6, 0, 0]
}

test "a cell that has reached the rim is still on the edge" {
  var plate = Dish()
  at_rim = lattice.center + lattice.radius
  plate.add_founder(at_rim, strain.Strain { dye: :sky })
  for site in lattice.neighbors(at_rim) { plate.set_wall(site, true) }
  expect Census.of(plate).families == 1 and Census.of(plate).edge.counts == [0, 0, 0, 1, 0]
}

test "a dish is growing only while there's food that a cell can reach" {
  var plate = forked_dish()
  plate.set_food(lattice.center + 40, 3)
  expect not Census.of(plate).is_growing and Census.of(plate).food_left == 3
  plate.set_food(lattice.center + 5, 1)
  expect Census.of(plate).is_growing
  plate.set_wall(lattice.center + 5, true)
  expect not Census.of(plate).is_growing
}

test "heirs add up toward the founder" {
  expect heirs_of(forked_dish(), [5, 6]) == [2, 0, 2, 2, 1, 1, 1]
}

test "an empty dish has no shares" { expect Census.of(Dish()).edge.percent(:coral) == 0.0 }

test "a run ends an hour after its last birth" {
  var plate = forked_dish()
  for _ in 0..59 { plate.tick() }
  expect not Census.of(plate).is_over()
  plate.tick()
  expect Census.of(plate).is_over()
}

// A person uses a tool, and then waits for a while.
data Step { tool: Tool, from: u8, to: u8, ticks: u8 }

// These are close together and by the rim, so that cells, walls and glass often meet.
fn spot(number: u8) -> Vec2 { vec2(F32(number % 8) * 5 + 130, F32(number / 8 % 8) * 5) }

fn dish_after(seed: Int, steps: [Step], first: [Mark] = []) -> Dish {
  var run = samples.seeded(seed)
  Mark.wipe(Stroke.dot(spot(28), 20)).apply(edit run)
  for mark in first { mark.apply(edit run) }
  Mark.drop(Stroke.dot(spot(28), 4), Mix.even()).apply(edit run)
  for step in steps {
    if step.tool.mark(spot(step.from), spot(step.to), Mix.even()) is some(mark) {
      mark.apply(edit run)
    }

    for _ in 0..step.ticks { run.tick(Mutagen { frequency: :common, changes_rate: true }) }
  }

  run.dish
}

// Walks out from a site, through cells but not walls, until it finds the glass or has nowhere to
// go.
fn can_reach_rim(plate: Dish, start: Int) -> Bool {
  var seen = Set.of([start]), done = 0
  while done < seen.size {
    for site in lattice.neighbors(seen.key_at(done)) {
      if plate.ground[site] is :glass { return true }
      if plate.ground[site] is not :wall { seen.add(site) }
    }

    done += 1
  }

  false
}

fn expect_a_plain_count(plate: Dish) {
  var edge = Tally {}, rates = List<Int>(), founders = Set<Size?>(), can_grow = false
  for id, cell in plate.tree.cells {
    around = lattice.neighbors(cell.site)
    if around.any(site => plate.ground[site] is :open and plate.agar.food[site] > 0) {
      can_grow = true
    }

    grew_to_a_wall = cell.parent is not none and around.any(site => plate.ground[site] is :wall)
    if around.any(site => plate.ground[site] is :open | :glass)
        or (grew_to_a_wall and not can_reach_rim(plate, cell.site)) {
      edge.counts[Int(cell.strain.dye)] += 1
      rates.push(cell.strain.rate)
      founders.add(plate.tree.line(id).last())
    }
  }

  counted = Census.of(plate)
  expect (counted.edge, counted.families, counted.is_growing) == (edge, founders.size, can_grow)
  expect (counted.mean_rate * F64(rates.size)).round() == F64(rates.sum())
}

test "the census agrees with a look round every cell" (seed: u32, steps: [Step; 6]) {
  set_time_limit(2m)
  expect_a_plain_count(dish_after(seed, steps))
}

// ## Pens

test "a full pen's edge is the cells along its wall" {
  counted = Census.of(samples.grown_out(:advantage, samples.square(Vec2.zero(), 80)).dish)
  expect (counted.cells, counted.edge.total()) == (27_655, 662)
}

// The larger squares run into the rim, and the steps may split a pen, open it or dab outside it.
test "the census agrees with a look round every cell, in and around a square of walls" (
  seed: u32,
  size: u8,
  steps: [Step; 6],
) {
  set_time_limit(2m)
  walls = samples.square(spot(28) - vec2(5, 0), F32(8 + size % 12))
  expect_a_plain_count(dish_after(seed, steps, first: walls))
}
