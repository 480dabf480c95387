import ./strain { Dye }

const middle = lattice.center
const east_of_middle = middle + 1

// One founder in the middle, with food on its east side.
fn dish_with_founder(kind: Strain, food: Food) -> Dish {
  var dish = Dish()
  dish.add_founder(middle, kind)
  dish.set_food(east_of_middle, food)
  dish
}

fn offer(roll: Roll) -> Ticket { Ticket { site: east_of_middle, side: :west, roll } }

fn winning_rolls(dish: Dish) -> Int {
  List.filled_by(roll_count, roll => dish.winner(offer(roll))).count(winner => winner == 0)
}

test "a daughter has her mother's strain, and costs one unit of food" {
  kind = Strain { dye: :sky, rate: 110 }
  var dish = dish_with_founder(kind, 3)
  dish.tick()
  dish.bud(offer(0))
  expect dish.tree.cells[1] == Cell { site: east_of_middle, parent: 0, strain: kind, born: 1 }
  expect (dish.agar.food[east_of_middle], dish.agar.eaten, dish.agar.left()) == (2, 1, 2)
}

test "every color has the same chance, which grows with its rate and with the food" {
  dye = each(Dye.coral, Dye.gold, Dye.mint, Dye.sky, Dye.violet)
  expect winning_rolls(dish_with_founder(Strain { dye }, agar.plain)) == 200
  expect winning_rolls(dish_with_founder(Strain { dye, rate: 110 }, agar.plain)) == 220
  expect winning_rolls(dish_with_founder(Strain { dye }, agar.rich)) == 400
  expect winning_rolls(dish_with_founder(Strain { dye }, 0)) == 0
}

test "a wall stops growth until it's taken away" {
  var dish = dish_with_founder(Strain { dye: :gold }, agar.plain)
  dish.set_wall(east_of_middle, true)
  expect winning_rolls(dish) == 0
  dish.set_wall(east_of_middle, false)
  expect winning_rolls(dish) == 200
}

test "nothing can be put on a cell or beyond the rim" {
  var dish = dish_with_founder(Strain { dye: :gold }, 0)
  for site in [middle, 0] {
    dish.set_wall(site, true)
    dish.set_wall(site, false)
    dish.set_food(site, agar.rich)
    dish.add_founder(site, Strain { dye: :mint })
  }

  expect dish.ground[middle] == :cell(0) and dish.ground[0] == :glass
  expect dish.tree.cells.size == 1 and dish.agar.served == 0
}

test "a founder can't be put on a wall" {
  var dish = Dish()
  dish.set_wall(middle, true)
  dish.add_founder(middle, Strain { dye: :mint })
  expect dish.ground[middle] == :wall and dish.tree.cells.is_empty()
}

test "the frontier is the ring of sites round the colony" {
  var dish = dish_with_founder(Strain { dye: :gold }, agar.plain)
  expect dish.frontier.size == 6
  dish.bud(offer(0))
  expect dish.frontier.size == 8 and not dish.frontier.has(east_of_middle)
}
