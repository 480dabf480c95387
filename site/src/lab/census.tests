import ./samples { forked_dish }

test "the census counts cells, founders and each color's share of the edge" {
  counted = Census.of(forked_dish())
  expect (counted.cells, counted.founders, counted.families, counted.clock) == (7, 2, 2, 300)
  expect counted.edge.counts == [0, 1, 6, 0, 0]
  expect counted.edge.percent(:mint).round() == 86.0 and counted.mean_rate.round() == 102.0
}

test "a family that's walled in has left the edge" {
  var plate = forked_dish()
  for site in lattice.neighbors(lattice.center - 5) { plate.set_wall(site, true) }
  expect Census.of(plate).families == 1 and Census.of(plate).edge.counts == [0, 0, 6, 0, 0]
}

test "a dish is growing only while there's food that a cell can reach" {
  var plate = forked_dish()
  plate.set_food(lattice.center + 40, 3)
  expect not Census.of(plate).is_growing and Census.of(plate).food_left == 3
  plate.set_food(lattice.center + 5, 1)
  expect Census.of(plate).is_growing
  plate.set_wall(lattice.center + 5, true)
  expect not Census.of(plate).is_growing
}

test "heirs add up toward the founder" {
  expect heirs_of(forked_dish(), [5, 6]) == [2, 0, 2, 2, 1, 1, 1]
}

test "an empty dish has no shares" { expect Census.of(Dish()).edge.percent(:coral) == 0.0 }

test "a run ends an hour after its last birth" {
  var plate = forked_dish()
  for _ in 0..59 { plate.tick() }
  expect not Census.of(plate).is_over()
  plate.tick()
  expect Census.of(plate).is_over()
}
