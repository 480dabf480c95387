// One run of an experiment: a dish, and the luck that drives it.
import random { Rng }
import ../rules/agar { Food }
import ../rules/dish { Dish, Ticket }
import ../rules/lattice { Side, Site }
import ../rules/mix { Mix }
import ../rules/pedigree { Cell }
import ./measure
import ./mutagen { Mutagen }

pub const ticks_per_hour = 60

// Each site on the frontier gets this many tickets an hour, on average, however long the frontier
// is. So a colony's speed doesn't depend on what else is growing in the dish.
const tickets_per_hour = 16

// `edits` goes up whenever the dish is changed by hand.
pub type Culture {
  pub readonly dish: Dish,
  pub readonly edits: Int = 0,
  luck: Rng,
  unspent: Int = 0,
}
  // Less than one ticket is ever carried over to the next tick.
  claim 0 <= @unspent < ticks_per_hour

// No cell has an advantage, or a disadvantage.
pub spec fn is_level(cells: [Cell]) -> Bool {
  every cell in cells { cell.strain.rate == 100 }
}

pub fn Culture.new(seed: Int) -> Culture { Culture { dish: Dish(), luck: random.new(seed) } }

pub fn Culture.feed(edit self, sites: [Site], amount: Food) {
  claim identical(@dish.tree, old @dish.tree)

  for site in sites { @dish.set_food(site, amount) }
  @edits += 1
}

pub fn Culture.set_walls(edit self, sites: [Site], is_wall: Bool) {
  claim identical(@dish.tree, old @dish.tree)

  for site in sites { @dish.set_wall(site, is_wall) }
  @edits += 1
}

// A drop, such as the dab that a tap leaves. The founders that land are shared out by the pipette's
// parts, and scattered at random.
pub fn Culture.inoculate(edit self, sites: [Site], pipette: Mix, density: F64) {
  spec first = old @dish.tree.cells.size

  claim @dish.tree.cells.size >= first
  claim if pipette.total() > 0 and pipette.lists_each_color_once() {
    measure.is_measured(@dish.tree.cells[first..].map(cell => cell.strain), pipette)
  }

  claim every cell in @dish.tree.cells[first..] {
    cell.parent is none and pipette.has_parts_of(cell.strain)
  }

  // There's a founder on each site where one landed, and on no other.
  claim Culture.land.calls.size == Int(pipette.total() > 0)
  claim before Culture.land(_, offered, chance) { offered == sites and identical(chance, density) }
  claim every Culture.land returned landed {
    @dish.tree.cells[first..].map(cell => cell.site) == landed
  }

  claim if pipette.is_level() and is_level(old @dish.tree.cells) { is_level(@dish.tree.cells) }

  if pipette.total() == 0 { return }
  landed = @land(sites, density)
  kinds = measure.out(pipette, landed.size, edit @luck)
  for k, site in landed {
    invariant @dish.tree.cells.size == first + k
    invariant every id, cell in old @dish.tree.cells { @dish.tree.cells[id] == cell }
    invariant every done in 0..k {
      @dish.tree.cells[first + done]
        == Cell { site: landed[done], parent: none, strain: kinds[done], born: @dish.clock }
    }

    invariant every later in k..landed.size { @dish.ground[landed[later]] is :open }

    @dish.add_founder(site, kinds[k])
  }

  prove @dish.tree.cells[first..].map(cell => cell.strain) == kinds
  @edits += 1
}

// A slow drag lands a few founders at a time, and rounding those would leave out a rare color. So
// each founder of a streak is drawn from the mix by itself.
pub fn Culture.streak(edit self, sites: [Site], pipette: Mix, density: F64) {
  claim never uses Dish.add_founder except [Culture.draw_founder]

  // Each site where a founder landed has one draw, from this pipette.
  claim Culture.land.calls.size == Int(pipette.total() > 0)
  claim before Culture.land(_, offered, chance) { offered == sites and identical(chance, density) }
  claim before Culture.draw_founder(_, site, used) {
    last Culture.land returned landed
      and landed.get(Culture.draw_founder.calls.size) == site
      and used == pipette
  }

  claim every Culture.land returned landed { Culture.draw_founder.calls.size == landed.size }

  claim if pipette.is_level() and is_level(old @dish.tree.cells) { is_level(@dish.tree.cells) }

  if pipette.total() == 0 { return }
  landed = @land(sites, density)
  for k, site in landed {
    invariant Culture.draw_founder.calls.size == k

    @draw_founder(site, pipette)
  }

  @edits += 1
}

// The sites that get a founder. Each that's bare agar does so with the chance `density`.
fn Culture.land(edit self, sites: [Site], density: F64) -> List<Site> {
  claim identical(self, Culture { ..old self, luck: @luck })
  claim result.all_distinct(site => site)

  // Each site has one toss of the same coin, and gets a founder just if it wins and is bare.
  claim Rng.chance.calls.size == sites.size
  claim before Rng.chance(_, probability) { identical(probability, density) }
  claim every site: Site {
    result.has(site)
      == (@dish.ground[site] is :open
        and any k, toss in Rng.chance.calls { sites[k] == site and toss.result == true })
  }

  var landed = Set<Site>()
  for done, site in sites {
    invariant Rng.chance.calls.size == done
    invariant every other in landed {
      @dish.ground[other] is :open
        and any k in 0..done { sites[k] == other and Rng.chance.calls[k].result == true }
    }

    invariant every k in 0..done {
      if Rng.chance.calls[k].result == true and @dish.ground[sites[k]] is :open {
        landed.has(sites[k])
      }
    }

    if @luck.chance(density) and @dish.ground[site] is :open { landed.add(site) }
  }

  landed.into_list()
}

// One founder of a streak. One of all the pipette's numbers is drawn, and whichever portion owns it
// gets the site.
fn Culture.draw_founder(edit self, site: Site, pipette: Mix) {
  claim Rng.below.calls.size == 1
  claim every Rng.below(_, count) returned number {
    count == pipette.total()
      and pipette.owner_of(number) is some(place)
      and if (old @dish.ground)[site] is :open {
        founder = Cell {
          site,
          parent: none,
          strain: pipette.portions[place].strain(),
          born: @dish.clock,
        }

        @dish.tree.cells == old @dish.tree.cells + [founder]
      } else {
        identical(@dish, old @dish)
      }
  }

  place = pipette.owner_of(@luck.below(pipette.total())) else panic("every part has an owner")
  @dish.add_founder(site, pipette.portions[place].strain())
}

spec fn takes_after_mother(cells: [Cell], id: Int, mutating: Mutagen) -> Bool {
  cells.get(id) is some(daughter)
    and daughter.parent is some(parent)
    and cells.get(parent) is some(mother)
    and daughter.strain.dye == mother.strain.dye
    and (mutating.changes_rate or daughter.strain.rate == mother.strain.rate)
}

// In these claims, `then` is the culture as it was when a ticket was drawn.
pub fn Culture.tick(edit self, mutating: Mutagen) {
  claim @dish.clock == old @dish.clock + 1
  claim never uses Dish.set_food
  claim never uses Dish.set_wall

  // Only the frontier's length decides how many tickets are drawn.
  claim Culture.draw_ticket.calls.size * ticks_per_hour + @unspent
    == old @unspent + old @dish.frontier.size * tickets_per_hour

  // Each ticket that wins gives the next cell, whoever its mother is.
  claim every Culture.draw_ticket(then) returned ticket {
    if then.dish.winner(ticket) is some(mother) {
      @dish.tree.cells.get(then.dish.tree.cells.size) is some(daughter)
        and daughter.parent == mother
        and daughter.site == ticket.site
    }
  }

  // No cell comes in any other way.
  claim never uses Dish.add_founder
  claim before Dish.bud(plate, offered, _) {
    last Culture.draw_ticket(then) returned ticket
      and ticket == offered
      and identical(then.dish, plate)
  }

  // Each birth has one draw for a mutation, and gets whatever that gave.
  claim before Dish.bud(_, _, mutation) {
    last Mutagen.draw(used, _) returned change and used == mutating and change == mutation
  }

  claim if succeeds { Mutagen.draw.calls.size == Dish.bud.calls.size }

  // A daughter never changes color, and keeps her mother's rate unless mutations may change it.
  claim every id in old @dish.tree.cells.size..@dish.tree.cells.size {
    takes_after_mother(@dish.tree.cells, id, mutating)
  }

  claim if not mutating.changes_rate and is_level(old @dish.tree.cells) {
    is_level(@dish.tree.cells)
  }

  @dish.tick()
  due = @unspent + @dish.frontier.size * tickets_per_hour
  @unspent = due % ticks_per_hour
  for drawn in 0..due / ticks_per_hour {
    invariant Culture.draw_ticket.calls.size == drawn

    ticket = @draw_ticket()
    if @dish.winner(ticket) is none { continue }
    mutation = mutating.draw(edit @luck)
    @dish.bud(ticket, mutation: mutation)
  }
}

// The ticket is that of one number, which is drawn from all of them and is never drawn again.
fn Culture.draw_ticket(edit self) -> Ticket {
  claim Rng.below.calls.size == 1
  claim every Rng.below(_, count) returned number {
    count == @dish.ticket_count() and 0 <= number < count and result == @dish.ticket(number)
  }

  claim identical(self, Culture { ..old self, luck: @luck })

  @dish.ticket(@luck.below(@dish.ticket_count()))
}
