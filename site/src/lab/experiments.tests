// These check that the experiments show what their lessons say.
import ../rules/strain { Dye }
import ./culture { Culture }
import ./samples

fn run(experiment: Experiment, seed: Int, hours: Int) -> Culture {
  var grown = samples.seeded(seed)
  for mark in experiment.layout(experiment.mix()) { mark.apply(edit grown) }
  grown.grow_for(hours)
  grown
}

// The cells in a thin ring, this far from the center.
fn ring_of(grown: Culture, radius: F32) -> List<Size> {
  plane.sites_around(Vec2.zero(), radius + 1)
    .filter(site => plane.position(site).length() > radius)
    .filter_map(site => grown.dish.cell_at(site))
}

fn leader(grown: Culture, radius: F32) -> Dye? {
  ring = ring_of(grown, radius)
  Dye.all.max_by(dye => ring.count(id => grown.dish.tree.cells[id].strain.dye == dye))
}

fn families(grown: Culture, radius: F32) -> Int {
  Set.of(ring_of(grown, radius).map(id => grown.dish.tree.line(id).last())).size
}

test "by luck, every color wins sometimes, and only a few families last" {
  set_time_limit(3m)
  var leaders = List<Dye?>()
  for seed in 0..60 {
    grown = run(:luck, seed, 35)
    leaders.push(leader(grown, 100))
    expect 6 <= families(grown, 100) <= 24
  }

  expect Dye.all.all(dye => leaders.has(dye))
}

test "with a slight advantage, rare gold wins most runs" {
  set_time_limit(3m)
  leaders = List.filled_by(80, seed => leader(run(:advantage, seed, 60), 158))
  expect leaders.count(dye => dye == :gold) >= 56
}

test "three gates let hardly more than three families reach the rim" {
  expect 1 <= families(run(:gates, each(0..3), 110), 158) <= 4
}

test "on the rich roads, the colony reaches the rim early" {
  expect ring_of(run(:feast, 1, 42), 158).size > 0
  expect ring_of(run(:luck, 1, 42), 158).is_empty()
}

test "a lane leaves far fewer families than the open dish, and nothing gets out of it" {
  grown = run(:lane, each(0..3), 125)
  expect 1 <= families(grown, 158) <= 5
  expect grown.dish.tree.cells.all(cell => plane.position(cell.site).x.abs() < 88)
}
