// One run of an experiment: a dish, and the luck that drives it.
import random { Rng }
import ../rules/agar { Food }
import ../rules/dish { Dish, Ticket }
import ../rules/lattice { Side, Site }
import ../rules/mix { Mix }
import ./mutagen { Mutagen }

pub const ticks_per_hour = 60

// Each site on the frontier gets this many tickets an hour, on average, however long the frontier
// is. So a colony's speed doesn't depend on what else is growing in the dish.
const tickets_per_hour = 16

// `edits` goes up whenever the dish is changed by hand.
pub type Culture {
  pub readonly dish: Dish,
  pub readonly edits: Int = 0,
  luck: Rng,
  unspent: Int = 0,
}

pub fn Culture.new(seed: Int) -> Culture { Culture { dish: Dish(), luck: random.new(seed) } }

pub fn Culture.feed(edit self, sites: [Site], amount: Food) {
  for site in sites { @dish.set_food(site, amount) }
  @edits += 1
}

pub fn Culture.set_walls(edit self, sites: [Site], is_wall: Bool) {
  for site in sites { @dish.set_wall(site, is_wall) }
  @edits += 1
}

// Each site gets a founder with the chance `density`, and each founder is drawn from the mix.
pub fn Culture.inoculate(edit self, sites: [Site], pipette: Mix, density: F64) {
  if pipette.total() == 0 { return }
  for site in sites {
    if not @luck.chance(density) { continue }
    place = pipette.owner_of(@luck.below(pipette.total())) else panic("every part has an owner")
    @dish.add_founder(site, pipette.portions[place].strain())
  }

  @edits += 1
}

pub fn Culture.tick(edit self, mutating: Mutagen) {
  @dish.tick()
  @unspent += @dish.frontier.size * tickets_per_hour
  for _ in 0..@unspent / ticks_per_hour {
    ticket = @draw_ticket()
    if @dish.winner(ticket) is none { continue }
    mutation = mutating.draw(edit @luck)
    @dish.bud(ticket, mutation: mutation)
  }

  @unspent %= ticks_per_hour
}

pub fn Culture.grow_for(edit self, hours: Int, mutating: Mutagen = Mutagen {}) {
  for _ in 0..hours * ticks_per_hour { @tick(mutating) }
}

// The ticket is that of one number, which is drawn from all of them and is never drawn again.
fn Culture.draw_ticket(edit self) -> Ticket {
  claim Rng.below.calls.size == 1
  claim every Rng.below(_, count) returned number {
    count == @dish.ticket_count() and 0 <= number < count and result == @dish.ticket(number)
  }

  claim identical(self, Culture { ..old self, luck: @luck })

  @dish.ticket(@luck.below(@dish.ticket_count()))
}
