import math { tau }
import random
import shading { direction, vec2 }
import ../rules/lattice
import ../rules/pens
import ./census { Census }
import ./culture { Culture }
import ./plane
import ./samples { between, somewhere }

test "yeast gets through a tapped gate, whichever way it faces" {
  outward = direction(F32(each(0..24)) * 0.27)
  var run = samples.seeded(1)
  Mark.food(Stroke.dot(outward * 50, 20)).apply(edit run)
  for (tool, distance) in [(Tool.gate, F32(50)), (Tool.yeast, F32(39))] {
    mark = tool.mark(outward * distance, outward * distance, run.dish, Mix.even()) else continue
    mark.apply(edit run)
  }

  run.grow_for(15)
  places = run.dish.tree.cells.map(cell => plane.position(cell.site))
  expect places.any(place => place.dot(outward) > 60)

  // The gap is three cells wide.
  in_gap = places.filter(place => (place.dot(outward) - 50).abs() < 0.6)
  expect in_gap.all(place => place.cross(outward).abs() < 1.6)
}

// ## Gates where there are walls already

fn use_gate(edit run: Culture, from: Vec2, to: Vec2) {
  made = Tool.gate.mark(from, to, run.dish, Mix.even()) catch WallInTheWay(_) { return }
  mark = made else panic("the tool leaves a mark")
  mark.apply(edit run)
}

fn walls_of(run: Culture) -> Set<Int> {
  var walls = Set<Int>()
  for site, here in run.dish.ground {
    if here is :wall { walls.add(site) }
  }

  walls
}

test "a tap cuts through a wall that points at the center, and through a pillar" {
  var run = samples.poured(:empty, [
    samples.wall(vec2(0, -170), vec2(0, 170)),
    Mark.wall(Stroke.dot(vec2(80, -60), 9)),
  ])

  before = walls_of(run)
  for at in [vec2(0, -80), vec2(80, -60)] { use_gate(edit run, at, at) }
  expect walls_of(run).count(site => not before.has(site)) == 0

  Mark.drop(Stroke.dot(vec2(-40, -100), 8), Mix.even()).apply(edit run)
  while Census.of(run.dish).is_growing { run.grow_for(10) }
  expect not run.dish.ground.has(:open)
}

// Taps, checks that it did nothing but take wall away, and gives the places where it did.
fn cut_by_tap(edit run: Culture, at: Vec2) -> List<Vec2> {
  (before, food) = (walls_of(run), copy run.dish.agar.food)
  use_gate(edit run, at, at)
  after = walls_of(run)
  expect after.count(site => not before.has(site)) == 0 and run.dish.agar.food == food
  before.into_list().filter(site => not after.has(site)).map(plane.position)
}

// How many separate pieces these sites are in. A speck or two at a thin tip isn't a piece.
fn pieces_of(sites: [Int]) -> Int {
  var left = Set.of(sites), pieces = 0
  while not left.is_empty() {
    size_before = left.size
    var waiting: List<Int> = [left.key_at(0)]
    while waiting.pop() is some(site) {
      if left.swap_remove(site) { waiting += lattice.neighbors(site).map(other => Int(other)) }
    }

    if size_before - left.size > 2 { pieces += 1 }
  }

  pieces
}

test "a tap anywhere on any straight wall cuts a gap of three cells straight across it" (
  seed: u32,
) {
  set_time_limit(2m)
  var luck = random.new(seed)
  (middle, along) = (somewhere(edit luck, 100), direction(between(edit luck, 0, tau)))
  var run = samples.poured(:empty, [samples.wall(middle - along * 30, middle + along * 30)])
  at = middle + along.perpendicular() * between(edit luck, -2, 2)
  gap = cut_by_tap(edit run, at)
  expect pieces_of(walls_of(run).into_list()) == 2

  // Three cells by the wall's 5.2 is 18 sites.
  expect 14 <= gap.size <= 22 and gap.all(place => (place - at).dot(along).abs() < 2.5)
}

test "a tap anywhere on any pillar cuts it in two" (seed: u32) {
  set_time_limit(2m)
  var luck = random.new(seed)
  (middle, radius) = (somewhere(edit luck, 100), between(edit luck, 7, 16))
  var run = samples.poured(:empty, [Mark.wall(Stroke.dot(middle, radius))])
  off_center = somewhere(edit luck, radius - 0.6)
  gap = cut_by_tap(edit run, middle + off_center)
  expect pieces_of(walls_of(run).into_list()) == 2 and F32(gap.size) < radius * 8
}

test "a tap anywhere on a pen's wall opens it, even at a corner" {
  set_time_limit(3m)
  turn = direction(each(0, 0.3, 0.7))
  corners = [vec2(-12, -12), vec2(12, -12), vec2(12, 12), vec2(-12, 12)].map(at => at.rotate(turn))
  var closed =
    samples.poured(:empty, List.filled_by(4, k => samples.wall(corners[k], corners[(k + 1) % 4])))
  closed.inoculate([lattice.center], Mix.even(), 1.0)
  expect pens.among(closed.dish, [0]) == [0]
  for site in walls_of(closed) {
    var run = copy closed
    use_gate(edit run, plane.position(site), plane.position(site))
    expect (site, pens.among(run.dish, [0])) == (site, [])
  }
}

test "a tap on a triangle's tip lets its colony out, through a gap about three cells wide" {
  set_time_limit(2m)
  corners = [vec2(-42.64, 73.54), vec2(-57.82, -15.8), vec2(27.15, 15.72)]
  walls = List.filled_by(3, k => samples.wall(corners[k], corners[(k + 1) % 3]))
  var run = samples.poured(:empty, walls)
  tip = vec2(26.75, 16.36)
  cut = Tool.gate.mark(tip, tip, run.dish, Mix.even()) else panic("it's a cut")
  dab = Mark.drop(Stroke.dot(vec2(-24, 24), 8), Mix.even())
  expect samples.grown_out(:empty, walls + [cut, dab]).dish.tree.cells.size > 91_000

  // The tip is eight cells deep, and three cells by that is 28 sites.
  gap = cut_by_tap(edit run, tip)
  expect 18 <= gap.size <= 32 and gap.all(place => (place - tip).length() < 8)
}

test "any other gate is built as ever, unless that would leave a wall in its way" (seed: u32) {
  set_time_limit(2m)
  var luck = random.new(seed)
  middle = somewhere(edit luck, 100)
  var run = samples.poured(:empty, [
    samples.wall(middle + somewhere(edit luck, 40), middle + somewhere(edit luck, 40)),
    Mark.wall(Stroke.dot(middle + somewhere(edit luck, 40), 9)),
  ])

  before = walls_of(run)
  is_tap = luck.chance(0.5) and plane.sites_around(middle, 1).all(site => not before.has(site))
  along = if is_tap {
    middle.normalize_or_zero().perpendicular()
  } else {
    direction(between(edit luck, 0, tau))
  }

  (from, to) = (middle - along * 35, middle + along * 35)
  var built = copy run
  Mark.gate(Stroke { from, to, radius: wall_radius }).apply(edit built)
  is_blocked = walls_of(built).any(site => {
    offset = plane.position(site) - middle
    offset.length() <= 8 and offset.dot(along).abs() < 1.5
  })

  if is_tap { use_gate(edit run, middle, middle) } else { use_gate(edit run, from, to) }
  expect walls_of(run) == (if is_blocked { before } else { walls_of(built) })
}

test "a tap cuts only the wall that it's on" {
  neighbor = samples.wall(vec2(-60, 48), vec2(60, 48))
  for (own, at) in [
    (samples.wall(vec2(-60, 40), vec2(60, 40)), vec2(0, 42)),
    (Mark.wall(Stroke.dot(vec2(0, 42), 0.6)), vec2(0, 41.8)),
  ] {
    var run = samples.poured(:empty, [own, neighbor])
    gap = cut_by_tap(edit run, at)
    expect not gap.is_empty() and gap.all(place => place.y < 43)
  }
}

test "a cut by the rim doesn't come out against the glass" {
  var run = samples.poured(:empty, [Mark.wall(Stroke.dot(vec2(0, 158), 9))])
  gap = cut_by_tap(edit run, vec2(0, 155))
  expect gap.any(place => place.x < -7) and gap.any(place => place.x > 7)
}

test "a gate in a full pen leaves only the gap's cells at the edge, and they grow out" {
  var run = samples.grown_out(:advantage, samples.square(Vec2.zero(), 80))
  gap = cut_by_tap(edit run, vec2(80, 50))
  expect gap.size >= 14 and gap.all(place => (place.y - 50).abs() < 2)
  edge = census.edge_of(run.dish).map(id => plane.position(run.dish.tree.cells[id].site))
  expect 3 <= edge.size <= 6 and edge.all(place => (place - vec2(77, 50)).length() < 3)
  run.grow_for(10)
  expect run.dish.tree.cells.any(cell => plane.position(cell.site).x > 90)
}

test "a cut goes through all of a wall in the next run, though the colony had covered some" {
  pillar = Mark.wall(Stroke.dot(vec2(40, 0), 9))
  var run = samples.poured(:empty, [])
  run.inoculate(plane.sites_around(Vec2.zero(), 42), Mix.even(), 1.0)
  pillar.apply(edit run)
  cut = Tool.gate.mark(vec2(45, 0), vec2(45, 0), run.dish, Mix.even()) else panic("it's a cut")
  expect pieces_of(walls_of(samples.poured(:empty, [pillar, cut])).into_list()) == 2
}

test "a short slip of the hand onto a wall still cuts it" {
  var run = samples.poured(:empty, [samples.wall(vec2(0, -100), vec2(0, 100))])
  use_gate(edit run, vec2(-5, -52), vec2(0, -50))
  expect pieces_of(walls_of(run).into_list()) == 2
}

test "the preview covers just the sites that the tool would wall or cut" (seed: u32) {
  set_time_limit(2m)
  var luck = random.new(seed)
  var run = samples.poured(:empty, samples.square(Vec2.zero(), 20))
  from = somewhere(edit luck, 40)
  to = if luck.chance(0.5) { from } else { somewhere(edit luck, 40) }
  (shown, before) = (gate_preview(from, to, run.dish).flat_map(Stroke.sites), walls_of(run))
  use_gate(edit run, from, to)
  after = walls_of(run)
  if after.any(site => not before.has(site)) {
    expect shown.all(site => after.has(site))
      and after.all(site => before.has(site) or shown.any(other => other == site))
  } else {
    expect Set.of(shown.map(site => Int(site)).filter(site => before.has(site)))
      == Set.of(before.into_list().filter(site => not after.has(site)))
    expect shown.size < 50
  }
}

test "there's no preview of a gate that the colony leaves no room for" {
  var run = samples.seeded(1)
  run.inoculate(plane.sites_around(Vec2.zero(), 60), Mix.even(), 1.0)
  expect gate_preview(vec2(20, 0), vec2(20, 0), run.dish).is_empty()
}
