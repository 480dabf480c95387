// The dish and the rules of growth. Other modules can only change a Dish through these methods, so
// its claims hold whatever they do.
import ./agar { Agar, Food }
import ./lattice { Side, Site, site_count }
import ./pedigree { Cell, CellId, Pedigree }
import ./strain { Dye, Mutation, Rate, Strain }

// Everything beyond the rim is glass.
pub type Ground = open | wall | glass | cell(CellId)

pub type Dish {
  pub readonly ground: List<Ground>,
  pub readonly agar: Agar,
  pub readonly tree: Pedigree,
  pub readonly frontier: Set<Site>,
  pub readonly clock: Size,
} where ground.size == site_count
  // One unit of food has been eaten for each cell that was born in the dish.
  claim @agar.eaten == @tree.cells.count(cell => cell.parent is not none)
  // The ground and the tree agree on where each cell is, so no two cells share a site.
  claim every id, cell in @tree.cells { @ground[cell.site] == :cell(id) and cell.born <= @clock }
  claim every site, here in @ground {
    if here is :cell(id) { id < @tree.cells.size and @tree.cells[id].site == site }
  }
  // The frontier has every site that touches a cell and doesn't hold one.
  claim every cell in @tree.cells {
    every site: Site {
      if lattice.are_adjacent(cell.site, site) { @ground[site] is :cell(_) or @frontier.has(site) }
    }
  }
  // The glass is all that's beyond the rim, and nothing else.
  claim every site, here in @ground { (here is :glass) == not lattice.is_inside(site) }
  // These hold for any method that's added later, too.
  claim every method {
    keeps_its_cells(old self, self) and fills_only_open_ground(old self, self)
  }
  claim every method except [set_wall] { keeps_its_walls(old self, self) }
  claim every method except [set_food] { @agar.served == old @agar.served }
  claim every method except [set_food, bud] { identical(@agar, old @agar) }
  claim every method except [add_founder, bud] { identical(@tree, old @tree) }
  claim every method except [add_founder] {
    every dye: Dye { @founder_count(dye) == (old self).founder_count(dye) }
  }

// No cell ever dies, moves or changes, so an ancestry that has been traced stays true.
spec fn keeps_its_cells(before: Dish, now: Dish) -> Bool {
  before.tree.cells.size <= now.tree.cells.size
    and every id, cell in before.tree.cells { now.tree.cells[id] == cell }
}

// No cell, whether it's born or dabbed, takes the place of a wall, the glass or another cell.
spec fn fills_only_open_ground(before: Dish, now: Dish) -> Bool {
  every site, here in now.ground {
    if here is :cell(_) { before.ground[site] is :open or before.ground[site] == here }
  }
}

spec fn keeps_its_walls(before: Dish, now: Dish) -> Bool {
  every site, here in now.ground { (here is :wall) == (before.ground[site] is :wall) }
}

pub spec fn Dish.founder_count(self, dye: Dye) -> Int {
  @tree.cells.count(cell => cell.parent is none and cell.strain.dye == dye)
}

pub fn Dish.new() -> Dish {
  ground =
    List<Ground>.filled_by(site_count, site => if lattice.is_inside(site) { :open } else { :glass })
  Dish { ground, agar: Agar(), tree: Pedigree(), frontier: Set(), clock: 0 }
}

pub fn Dish.cell_at(self, site: Site) -> CellId? {
  if @ground[site] is :cell(id) { id } else { none }
}

pub fn Dish.tick(edit self) { @clock += 1 }

// ## What a person can do

pub fn Dish.set_food(edit self, site: Site, amount: Food) {
  claim identical(@tree, old @tree)
  claim if @ground[site] is :open | :wall {
    @agar.food == (old @agar.food).with_item_at(site, amount)
  } else {
    identical(self, old self)
  }

  if @ground[site] is :open | :wall { @agar.set(site, amount) }
}

// A wall goes round any cell that's in its way.
pub fn Dish.set_wall(edit self, site: Site, is_wall: Bool) {
  claim identical(@tree, old @tree) and identical(@agar, old @agar)
  claim if (old @ground)[site] is :open | :wall {
    @ground == (old @ground).with_item_at(site, if is_wall { :wall } else { :open })
  } else {
    identical(self, old self)
  }

  if @ground[site] is :open | :wall {
    @ground[site] = if is_wall { :wall } else { :open }
  }
}

// A founder wasn't born in the dish, so it has no parent there and costs no food.
pub fn Dish.add_founder(edit self, site: Site, kind: Strain) {
  claim identical(@agar, old @agar)
  claim every id, cell in old @tree.cells { @tree.cells.get(id) == cell }
  claim if (old @ground)[site] is :open {
    @tree.cells == old @tree.cells + [Cell { site, parent: none, strain: kind, born: @clock }]
  } else {
    identical(self, old self)
  }

  if @ground[site] is not :open { return }
  settle(edit @ground, edit @frontier, site, @tree.cells.size)
  @tree.add(Cell { site, parent: none, strain: kind, born: @clock })
}

// ## Growth

pub const roll_count = strain.fastest * agar.rich
pub type Roll = Int where 0 <= it < roll_count

// Growth is a lottery. A ticket offers a site to the cell that's on one side of it.
pub data Ticket { site: Site, side: Side, roll: Roll }

pub fn Dish.ticket_count(self) -> Int { @frontier.size * Side.all.size * roll_count }

// Random numbers are the slow part of growth, so one number gives a ticket's site, side and roll.
pub fn Dish.ticket(self, number: Int) -> Ticket {
  proved require 0 <= number < @ticket_count()

  pair = number / roll_count
  Ticket {
    site: @frontier.key_at(pair / Side.all.size),
    side: Side.all[pair % Side.all.size],
    roll: number % roll_count,
  }
}

// The cell that gets to divide, if any. The rolls that win are as many as its rate times the food
// at the site, so nothing else about a cell can change its chances.
pub fn Dish.winner(self, ticket: Ticket) -> CellId? {
  claim if result is some(id) { id < @tree.cells.size }
  claim every id, cell in @tree.cells {
    (result == id)
      == (lattice.neighbor(ticket.site, ticket.side) == cell.site
        and @ground[ticket.site] is :open
        and ticket.roll < cell.strain.rate * @agar.food[ticket.site])
  }

  if @ground[ticket.site] is not :open { return none }
  id = try @cell_at(try lattice.neighbor(ticket.site, ticket.side))
  if ticket.roll < @tree.cells[id].strain.rate * @agar.food[ticket.site] { id } else { none }
}

// If the ticket has a winner, it buds a daughter into the ticket's site.
pub fn Dish.bud(edit self, ticket: Ticket, mutation: Mutation? = none) {
  spec mother = old @winner(ticket)

  claim if mother is none { identical(self, old self) }
  claim if mother is some(id) {
    kind = (old @tree.cells)[id].strain.passed_on(mutation)
    @tree.cells
        == old @tree.cells + [Cell { site: ticket.site, parent: id, strain: kind, born: @clock }]
      and @agar.food == (old @agar.food).with_item_at(ticket.site, old @agar.food[ticket.site] - 1)
  }

  // Nothing ever grows over a wall, the glass or another cell.
  claim every site, before in old @ground { before is :open or @ground[site] == before }

  parent = @winner(ticket) else return
  kind = @tree.cells[parent].strain.passed_on(mutation)
  @agar.eat(ticket.site)
  settle(edit @ground, edit @frontier, ticket.site, @tree.cells.size)
  @tree.add(Cell { site: ticket.site, parent, strain: kind, born: @clock })
}

// Puts a cell on a site, and moves the frontier out past it.
fn settle(edit ground: List<Ground>, edit frontier: Set<Site>, site: Site, id: CellId) {
  require ground.size == site_count

  claim ground == (old ground).with_item_at(site, :cell(id))
  claim every other: Site {
    if (old frontier).has(other) or lattice.are_adjacent(site, other) {
      ground[other] is :cell(_) or frontier.has(other)
    }
  }

  ground[site] = :cell(id)
  frontier.swap_remove(site)
  for other in lattice.neighbors(site) {
    if ground[other] is not :cell(_) { frontier.add(other) }
  }
}

// There are enough rolls that no rate or food is so high that some of it is wasted.
pub proof fn no_chance_is_cut_short(rate: Rate, food: Food) { claim rate * food <= roll_count }

// Every ticket for a site on the frontier has exactly one number, so numbers that are drawn evenly
// favor no site, side or roll.
pub proof fn each_ticket_has_one_number(dish: Dish, ticket: Ticket) {
  require dish.frontier.has(ticket.site)

  claim any number in 0..dish.ticket_count() { dish.ticket(number) == ticket }
  claim every number in 0..dish.ticket_count() {
    every lower in 0..number { dish.ticket(lower) != dish.ticket(number) }
  }

  place = dish.frontier.position(ticket.site) else 0
  prove dish.ticket((place * Side.all.size + Int(ticket.side)) * roll_count + ticket.roll) == ticket
}

// Two cells with the same rate win on just the same rolls, when they're offered the same food. They
// can have any colors, and any places in the dish or in its lists.
pub proof fn equal_rates_get_equal_chances(
  dish: Dish,
  a: CellId,
  b: CellId,
  for_a: Ticket,
  for_b: Ticket,
) {
  require a < dish.tree.cells.size and b < dish.tree.cells.size
  require dish.tree.cells[a].strain.rate == dish.tree.cells[b].strain.rate
  require lattice.neighbor(for_a.site, for_a.side) == dish.tree.cells[a].site
  require lattice.neighbor(for_b.site, for_b.side) == dish.tree.cells[b].site
  require dish.ground[for_a.site] is :open and dish.ground[for_b.site] is :open
  require dish.agar.food[for_a.site] == dish.agar.food[for_b.site] and for_a.roll == for_b.roll

  claim dish.frontier.has(for_a.site) and dish.frontier.has(for_b.site)
  claim (dish.winner(for_a) == a) == (dish.winner(for_b) == b)
}
