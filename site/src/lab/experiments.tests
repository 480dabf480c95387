// These check that the experiments show what their lessons say.
import ../rules/strain { Dye }
import ./census
import ./culture { Culture }
import ./samples { grow_for }

fn run(experiment: Experiment, seed: Int, hours: Int) -> Culture {
  var grown = samples.poured(experiment, [], seed: seed)
  grow_for(edit grown, hours, mutating: experiment.mutagen())
  grown
}

// The cells in a thin ring, this far from the center.
fn ring_of(grown: Culture, radius: F32) -> List<Size> {
  plane.sites_around(Vec2.zero(), radius + 1)
    .filter(site => plane.position(site).length() > radius)
    .filter_map(site => grown.dish.cell_at(site))
}

fn leader(grown: Culture, radius: F32) -> Dye? {
  ring = ring_of(grown, radius)
  Dye.all.max_by(dye => ring.count(id => grown.dish.tree.cells[id].strain.dye == dye))
}

fn families(grown: Culture, radius: F32) -> Int {
  Set.of(ring_of(grown, radius).map(id => founder_of(grown, id))).size
}

test "by luck, every color wins sometimes, and only a few families last" {
  set_time_limit(3m)
  var leaders = List<Dye?>()
  for seed in 0..60 {
    grown = run(:luck, seed, 35)
    leaders.push(leader(grown, 100))
    expect 6 <= families(grown, 100) <= 24
  }

  expect Dye.all.all(dye => leaders.has(dye))
}

test "with a slight advantage, rare gold wins most runs" {
  set_time_limit(3m)
  leaders = List.filled_by(80, seed => leader(run(:advantage, seed, 60), 158))
  expect leaders.count(dye => dye == :gold) >= 56
}

test "three gates let hardly more than three families reach the rim" {
  expect 1 <= families(run(:gates, each(0..3), 110), 158) <= 4
}

test "on the rich roads, the colony reaches the rim early" {
  expect ring_of(run(:feast, 1, 42), 158).size > 0
  expect ring_of(run(:luck, 1, 42), 158).is_empty()
}

test "a lane leaves far fewer families than the open dish, and nothing gets out of it" {
  grown = run(:lane, each(0..3), 125)
  expect 1 <= families(grown, 158) <= 5
  expect grown.dish.tree.cells.all(cell => plane.position(cell.site).x.abs() < 88)
}

fn percent_true(outcomes: [Bool]) -> Int {
  100 * outcomes.count(outcome => outcome) / outcomes.size
}

fn cells_around(grown: Culture, point: Vec2, radius: F32) -> List<Size> {
  plane.sites_around(point, radius).filter_map(site => grown.dish.cell_at(site))
}

fn founder_of(grown: Culture, id: Size) -> Size {
  grown.dish.tree.line(id).last() else panic("a line has a cell")
}

test "gold pulls ahead of the other colors, and keeps widening" {
  set_time_limit(3m)
  var shares = List.filled(4, 0.0), is_ahead = List<Bool>()
  for seed in 0..60 {
    var grown = run(:advantage, seed, 0)
    for edit share in shares {
      grow_for(edit grown, 9)
      share += census.Census.of(grown.dish).edge.percent(:gold) / 60.0
    }

    edge = census.edge_of(grown.dish).map(id => grown.dish.tree.cells[id])
    is_ahead.push(edge.max_by(cell => plane.position(cell.site).length())?.strain.dye == :gold)
  }

  expect every k in 1..4 { shares[k] > shares[k - 1] + 3.0 }
  expect percent_true(is_ahead) >= 85
}

test "the family that reaches a gate first nearly always has all that's just behind it" {
  set_time_limit(3m)
  var outcomes = List<Bool>()
  for seed in 0..30 {
    grown = run(:gates, seed, 35)
    for gate in 0..6 {
      outward = direction(F32(gate) * tau / 6)
      first =
        cells_around(grown, outward * (58 - wall_radius), 2).min() else panic("it was reached")
      behind = cells_around(grown, outward * 72, 8)
      outcomes.push(
        behind.size > 100 and behind.all(id => founder_of(grown, id) == founder_of(grown, first))
      )
    }
  }

  expect percent_true(outcomes) >= 85
}

test "in a lane, families are still being squeezed out in the second half of the race" {
  set_time_limit(3m)
  var midway = 0, late = 0
  for seed in 0..30 {
    var grown = run(:lane, seed, 42)
    midway += census.Census.of(grown.dish).families
    grow_for(edit grown, 42)
    late += census.Census.of(grown.dish).families
  }

  expect 100 * late < 80 * midway
}

// ## Rich food

// Of the cells far along the roads, the percentage whose founder was by the start of that road.
fn percent_from_nearest(experiment: Experiment) -> Int {
  var outcomes = List<Bool>()
  for seed in 0..20 {
    grown = run(experiment, seed, 55)
    for road in 0..3 {
      nearest = on_spiral(road, 0).normalize_or_zero() * 28
      outcomes += cells_around(grown, on_spiral(road, 18), 8).map(id => {
        (plane.position(grown.dish.tree.cells[founder_of(grown, id)].site) - nearest).length() < 15
      })
    }
  }

  percent_true(outcomes)
}

test "a bulge goes to whoever was nearest its road, who wouldn't get that ground without it" {
  set_time_limit(3m)
  expect percent_from_nearest(:feast) >= 85
  expect percent_from_nearest(:luck) <= 10
}

test "every color is as likely to get a bulge" {
  set_time_limit(3m)
  var winners = List<Dye>()
  for seed in 0..300 {
    grown = run(:feast, seed, 16)
    for road in 0..3 {
      first = cells_around(grown, on_spiral(road, 4), 3).min() else panic("it was reached")
      winners.push(grown.dish.tree.cells[first].strain.dye)
    }
  }

  // Each should get 180, give or take 12.
  for dye in Dye.all { expect 130 < winners.count(winner => winner == dye) < 230 }
}

// ## Obstacles

// Asks about the place of every pillar in 12 dishes, whether or not the experiment has one there.
fn percent_at_pillars(experiment: Experiment, ask: fn(Culture, Stroke) -> List<Bool>) -> Int {
  var outcomes = List<Bool>()
  for seed in 0..12 {
    grown = run(experiment, seed, 70)
    for mark in pillars() {
      if mark is :wall(pillar) { outcomes += ask(grown, pillar) }
    }
  }

  percent_true(outcomes)
}

// For each cell that's squarely in front of the pillar, whether its line gets past it.
fn lines_get_past(grown: Culture, pillar: Stroke) -> List<Bool> {
  outward = pillar.from.normalize_or_zero()
  far_side = pillar.from.length() + pillar.radius
  heirs = census.heirs_of(grown.dish, ring_of(grown, far_side))
  cells_around(grown, pillar.from - outward * pillar.radius, 3).map(id => heirs[id] > 0)
}

// For each cell that's just behind the pillar, whether its line came within five cells of a side.
fn lines_graze(grown: Culture, pillar: Stroke) -> List<Bool> {
  (tree, outward) = (grown.dish.tree, pillar.from.normalize_or_zero())
  cells_around(grown, pillar.from + outward * (pillar.radius * 1.5), pillar.radius / 2).map(id => {
    path = tree.line(id).map(member => plane.position(tree.cells[member].site) - pillar.from)
    path.first_where(offset => offset.dot(outward) <= 0) is some(abreast)
      and 0 < abreast.length() - pillar.radius < 5
  })
}

test "lines that run straight into a pillar end there, though some would go on without it" {
  set_time_limit(3m)
  expect percent_at_pillars(:obstacles, lines_get_past) <= 1
  expect percent_at_pillars(:luck, lines_get_past) >= 7
}

test "lines that graze a pillar inherit the ground behind it, which wouldn't be theirs without it" {
  set_time_limit(3m)
  expect percent_at_pillars(:obstacles, lines_graze) >= 60
  expect percent_at_pillars(:luck, lines_graze) <= 15
}

// ## One cell

// The percentages of the edge that are faster and slower than the founder, over 30 dishes.
fn faster_and_slower(hours: Int) -> (Int, Int) {
  var rates = List<Int>()
  for seed in 0..30 {
    plate = run(:mutants, seed, hours).dish
    for id in census.edge_of(plate) { rates.push(plate.tree.cells[id].strain.rate) }
  }

  (percent_true(rates.map(rate => rate > 100)), percent_true(rates.map(rate => rate < 100)))
}

test "from one cell, faster mutants keep gaining on the edge, and slower ones don't" {
  set_time_limit(3m)
  (early, _) = faster_and_slower(12)
  (midway, _) = faster_and_slower(30)
  (late, slower) = faster_and_slower(48)
  expect early + 8 < midway and midway + 8 < late
  expect late > 27 and slower < 19
}

test "from one cell, most mutants are buried at once, and faster ones are likelier to flare" {
  set_time_limit(3m)

  // For each mutation, how it changed the rate and how many cells have it.
  var clones = List<(Int, Int)>()
  for seed in 0..60 {
    tree = run(:mutants, seed, 48).dish.tree
    sizes = tree.add_up_lines(List.filled(tree.cells.size, 1))
    expect sizes[0] == tree.cells.size
    for id, cell in tree.cells {
      parent = cell.parent else continue
      mother = tree.cells[parent].strain
      if cell.strain != mother { clones.push((cell.strain.rate - mother.rate, sizes[id])) }
    }
  }

  flares = clones.filter(((_, size)) => size > 1000)
  expect percent_true(clones.map(((_, size)) => size <= 3)) > 50
  expect percent_true(clones.map(((change, _)) => change > 0)) < 22
  expect percent_true(flares.map(((change, _)) => change > 0)) > 28
  expect 60 < flares.size < clones.size / 20
}

// ## Shades

test "no cell strays more than 30° from its color, though each mutation turns it 14° to 26°" {
  set_time_limit(3m)
  var grown = run(each(Experiment.mutants, Experiment.luck), 0, 0)
  grow_for(edit grown, 75, mutating: Mutagen { frequency: :common })
  cells = grown.dish.tree.cells
  expect cells.size == 92_845 and cells.any(cell => cell.strain.mutations >= 3)
  expect cells.map(cell => cell.strain.shade.hue.abs()).max() is some(0..=30)
  for cell in cells {
    mother = cells[cell.parent else continue].strain
    if cell.strain != mother {
      expect 14 <= (cell.strain.shade.hue - mother.shade.hue).abs() <= 26
    }
  }
}
