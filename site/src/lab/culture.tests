import shading { Vec2, direction, vec2 }
import ../rules/mix { Portion }
import ../rules/strain { Dye, Mutation, Rate, Strain }
import ./mutagen { Frequency }
import ./plane
import ./samples { grow_for }

fn grown(
  seed: Int,
  pipette: Mix,
  hours: Int,
  food: Food = agar.plain,
  mutating: Mutagen = Mutagen {},
) -> Culture {
  var culture = samples.seeded(seed)
  culture.feed(plane.sites_around(Vec2.zero(), F32(10 + hours * 8)), food)
  culture.inoculate(plane.sites_around(Vec2.zero(), 6), pipette, 1.0)
  grow_for(edit culture, hours, mutating: mutating)
  culture
}

fn share_of(culture: Culture, dye: Dye) -> F64 {
  cells = culture.dish.tree.cells
  F64(cells.count(cell => cell.strain.dye == dye)) / F64(cells.size)
}

fn reach(culture: Culture, toward: Vec2) -> F32 {
  var farthest: F32 = 0
  for cell in culture.dish.tree.cells {
    farthest = max(farthest, plane.position(cell.site).dot(toward))
  }

  farthest
}

test "the order of the colors changes nothing but the colors" (seed: u32) {
  forward = grown(seed, Mix.even(), 7).dish.tree.cells
  backward = grown(seed, Mix { portions: Mix.even().portions.reversed() }, 7).dish.tree.cells
  expect forward.size > 1000
  expect forward.map(cell => (cell.site, cell.parent, cell.born, Int(cell.strain.dye)))
    == backward.map(cell => (cell.site, cell.parent, cell.born, 4 - Int(cell.strain.dye)))
}

// Where, from whom and when each cell was born, if the two strains take turns to fill a drop.
fn births_among(seed: Int, kinds: [Strain; 2]) -> List<(Site, Size?, Size)> {
  var culture = samples.seeded(seed)
  culture.feed(plane.sites_around(Vec2.zero(), 50), agar.plain)
  for k, site in plane.sites_around(Vec2.zero(), 6) { culture.dish.add_founder(site, kinds[k % 2]) }
  grow_for(edit culture, 5, mutating: Mutagen { frequency: :common })
  culture.dish.tree.cells.map(cell => (cell.site, cell.parent, cell.born))
}

test "a neutral mutant has just the daughters that its mother would have had" (
  seed: u32,
  dye: Dye,
  rate: Rate,
) {
  mother = Strain { dye, rate }
  mutant = mother.passed_on(Mutation { turn: 20, lightness: 5, rate_change: 0 })
  alone = births_among(seed, [mother, mother])
  expect alone.size > 300 and births_among(seed, [mother, mutant]) == alone
}

// If mutants had worse chances, lines that carry mutations would be squeezed out more than others.
test "neutral mutations pile up along the lines as often as they happen" {
  set_time_limit(2m)
  var carried = 0, generations = 0
  for seed in 0..1000 {
    tree = grown(seed, Mix.even(), 12, mutating: Mutagen { frequency: :common }).dish.tree
    for id, cell in tree.cells {
      carried += cell.strain.mutations
      generations += tree.line(id).size - 1
    }
  }

  expect 0.92 < F64(carried) / F64(generations) / 0.007 < 1.08
}

test "equal strains get equal shares over many dishes, though not in each one" {
  set_time_limit(2m)
  shares = List.filled_by(3000, seed => {
    culture = grown(seed, Mix.even(), 4)
    Dye.all.map(dye => share_of(culture, dye))
  })

  for dye in Dye.all {
    expect 0.19 < shares.sum(run => run[Int(dye)]) / 3000.0 < 0.21
    expect shares.any(run => run[Int(dye)] > 0.3) and shares.any(run => run[Int(dye)] < 0.1)
  }
}

test "a faster strain beats the others, wherever it is in the list" {
  place = each(0, 2, 4)
  var pipette = Mix.even()
  pipette.portions[place].rate = 140

  // Luck still matters in any one dish, so this takes the mean of many.
  shares = List.filled_by(20, seed => share_of(grown(seed, pipette, 12), Dye.all[place]))
  expect shares.sum() / 20.0 > 0.5
}

test "every site, side and roll is drawn as often as any other" {
  var culture = samples.seeded(1)
  culture.inoculate([lattice.center], Mix.even(), 1.0)
  var draws = Map<(Site, Int, Int), Int>()
  for _ in 0..576_000 {
    ticket = culture.draw_ticket()
    draws.get_or_insert((ticket.site, Int(ticket.side), ticket.roll * 4 / dish.roll_count), 0) += 1
  }

  expect draws.size == 6 * 6 * 4 and draws.all((_, count) => 3600 < count < 4400)
}

// One colony's reach differs by about 5% from side to side, by luck alone. Over 400 colonies that
// falls to 0.25%, which is a sixth of what this allows.
test "a colony spreads at the same speed every way" {
  set_time_limit(2m)
  var reaches = List.filled(12, F32(0))
  for seed in 0..400 {
    culture = grown(seed, Mix.even(), 20)
    for k, edit total in reaches { total += reach(culture, direction(F32(k) * 0.5236)) }
  }

  mean = reaches.sum() / 12
  expect mean / 400 > 40
  for distance in reaches { expect (distance / mean - 1).abs() < 0.015 }
}

test "rich food doubles a colony's speed, and without food it can't grow" {
  on_plain = List.filled_by(30, seed => grown(seed, Mix.even(), 12).dish.agar.eaten).sum()
  on_rich =
    List.filled_by(30, seed => grown(seed, Mix.even(), 6, food: agar.rich).dish.agar.eaten).sum()
  expect 0.9 < F64(on_rich) / F64(on_plain) < 1.1
  expect grown(3, Mix.even(), 6, food: 0).dish.tree.cells.all(cell => cell.parent is none)
}

test "a drop or a streak has each portion's rate, and as many founders as its parts and the density call for" {
  pipette = Mix {
    portions: [
      Portion { dye: :violet, parts: 20, rate: 70 },
      Portion { dye: :mint, parts: 19, rate: 85 },
      Portion { dye: :sky, parts: 0 },
      Portion { dye: :coral, parts: 20, rate: 130 },
      Portion { dye: :gold, parts: 11 },
    ],
  }

  // The dish has 92,845 sites, so each of the 70 parts should get about 995 founders.
  var culture = samples.seeded(1)
  sites = plane.sites_around(Vec2.zero(), 161)
  if each(true, false) {
    culture.inoculate(sites, pipette, 0.75)
  } else {
    culture.streak(sites, pipette, 0.75)
  }

  for portion in pipette.portions {
    kind = Strain { dye: portion.dye, rate: portion.rate }
    founders = culture.dish.tree.cells.count(cell => cell.strain == kind)
    expect 950 * portion.parts <= founders <= 1040 * portion.parts
  }
}

test "an empty pipette adds no cells" {
  empty = Mix { portions: [Portion { dye: :coral, parts: 0 }] }
  expect grown(1, empty, 1).dish.tree.cells.is_empty()
}

// The pairs of a mother's strain and her daughter's, wherever they differ, in about 20,000 births.
fn changes_under(mutating: Mutagen, seed: Int = 2) -> List<(Strain, Strain)> {
  var culture = grown(seed, Mix.even(), 0)
  culture.feed(plane.sites_around(Vec2.zero(), 74), agar.rich)
  grow_for(edit culture, 20, mutating: mutating)
  cells = culture.dish.tree.cells
  cells
    .filter_map(cell => cell.parent.map(id => (cells[id].strain, cell.strain)))
    .filter(((mother, daughter)) => mother != daughter)
}

fn mean_mutations(frequency: Frequency) -> Int {
  List.filled_by(40, seed => changes_under(Mutagen { frequency }, seed: seed).size).sum() / 40
}

test "mutations come as often as they're set to" {
  expect changes_under(Mutagen { frequency: :off }).is_empty()
  expect 15 < mean_mutations(:rare) < 25
  expect 125 < mean_mutations(:common) < 155
}

test "every mutation starts a new shade, and only changes the rate if it's allowed to" {
  neutral = changes_under(Mutagen { frequency: :common })
  expect neutral.all(((mother, daughter)) => (mother.shade.hue - daughter.shade.hue).abs() >= 14)
  expect neutral.all(((mother, daughter)) => mother.rate == daughter.rate)

  potent = changes_under(Mutagen { frequency: :common, changes_rate: true })
  expect potent.any(((mother, daughter)) => daughter.rate > mother.rate)
  expect potent.any(((mother, daughter)) => daughter.rate < mother.rate)
}
