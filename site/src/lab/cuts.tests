import random { Rng }
import shading { vec2 }
import ../rules/lattice { Site }
import ../rules/mix { Mix }
import ../rules/pens
import ./census { Census }
import ./culture { Culture }
import ./marks { Mark }
import ./samples { between, grow_for, somewhere, use_gate, walls_of }
import ./tools { Tool }

test "a tap cuts through a wall that points at the center, and through a pillar" {
  var run = samples.poured(:empty, [
    samples.wall(vec2(0, -170), vec2(0, 170)),
    Mark.wall(Stroke.dot(vec2(80, -60), 9)),
  ])

  before = walls_of(run)
  for at in [vec2(0, -80), vec2(80, -60)] { use_gate(edit run, at, at) }
  expect walls_of(run).count(site => not before.has(site)) == 0

  Mark.drop(Stroke.dot(vec2(-40, -100), 8), Mix.even()).apply(edit run)
  while Census.of(run.dish).is_growing { grow_for(edit run, 10) }
  expect not run.dish.ground.has(:open)
}

// Taps, checks that it did nothing but take wall away, and gives the places where it did.
fn cut_by_tap(edit run: Culture, at: Vec2) -> List<Vec2> {
  (before, food) = (walls_of(run), copy run.dish.agar.food)
  use_gate(edit run, at, at)
  after = walls_of(run)
  expect after.count(site => not before.has(site)) == 0 and run.dish.agar.food == food
  before.into_list().filter(site => not after.has(site)).map(plane.position)
}

// How many separate pieces these sites are in. A speck or two at a thin tip isn't a piece.
fn pieces_of(sites: [Int]) -> Int {
  var left = Set.of(sites), pieces = 0
  while not left.is_empty() {
    size_before = left.size
    var waiting: List<Int> = [left.key_at(0)]
    while waiting.pop() is some(site) {
      if left.swap_remove(site) { waiting += lattice.neighbors(site).map(other => Int(other)) }
    }

    if size_before - left.size > 2 { pieces += 1 }
  }

  pieces
}

test "a tap anywhere on any straight wall cuts a gap of three cells straight across it" (
  seed: u32,
) {
  set_time_limit(2m)
  var luck = random.new(seed)
  (middle, along) = (somewhere(edit luck, 100), direction(between(edit luck, 0, tau)))
  var run = samples.poured(:empty, [samples.wall(middle - along * 30, middle + along * 30)])
  at = middle + along.perpendicular() * between(edit luck, -2, 2)
  gap = cut_by_tap(edit run, at)
  expect pieces_of(walls_of(run).into_list()) == 2

  // Three cells by the wall's 5.2 is 18 sites.
  expect 14 <= gap.size <= 22 and gap.all(place => (place - at).dot(along).abs() < 2.5)
}

test "a tap anywhere on any pillar cuts it in two" (seed: u32) {
  set_time_limit(2m)
  var luck = random.new(seed)
  (middle, radius) = (somewhere(edit luck, 100), between(edit luck, 7, 16))
  var run = samples.poured(:empty, [Mark.wall(Stroke.dot(middle, radius))])
  off_center = somewhere(edit luck, radius - 0.6)
  gap = cut_by_tap(edit run, middle + off_center)
  expect pieces_of(walls_of(run).into_list()) == 2 and F32(gap.size) < radius * 8
}

test "a tap anywhere on a pen's wall opens it, even at a corner" {
  set_time_limit(3m)
  turn = direction(each(0, 0.3, 0.7))
  corners = [vec2(-12, -12), vec2(12, -12), vec2(12, 12), vec2(-12, 12)].map(at => at.rotate(turn))
  var closed =
    samples.poured(:empty, List.filled_by(4, k => samples.wall(corners[k], corners[(k + 1) % 4])))
  closed.inoculate([lattice.center], Mix.even(), 1.0)
  expect pens.among(closed.dish, [0]) == [0]
  for site in walls_of(closed) {
    var run = copy closed
    use_gate(edit run, plane.position(site), plane.position(site))
    expect (site, pens.among(run.dish, [0])) == (site, [])
  }
}

test "a tap on a triangle's tip lets its colony out, through a gap about three cells wide" {
  set_time_limit(2m)
  corners = [vec2(-42.64, 73.54), vec2(-57.82, -15.8), vec2(27.15, 15.72)]
  walls = List.filled_by(3, k => samples.wall(corners[k], corners[(k + 1) % 3]))
  var run = samples.poured(:empty, walls)
  tip = vec2(26.75, 16.36)
  cut = Tool.gate.mark(tip, tip, run.dish, Mix.even()) else panic("it's a cut")
  dab = Mark.drop(Stroke.dot(vec2(-24, 24), 8), Mix.even())
  expect samples.grown_out(:empty, walls + [cut, dab]).dish.tree.cells.size > 91_000

  // The tip is eight cells deep, and three cells by that is 28 sites.
  gap = cut_by_tap(edit run, tip)
  expect 18 <= gap.size <= 32 and gap.all(place => (place - tip).length() < 8)
}

test "a tap cuts only the wall that it's on" {
  neighbor = samples.wall(vec2(-60, 48), vec2(60, 48))
  for (own, at) in [
    (samples.wall(vec2(-60, 40), vec2(60, 40)), vec2(0, 42)),
    (Mark.wall(Stroke.dot(vec2(0, 42), 0.6)), vec2(0, 41.8)),
  ] {
    var run = samples.poured(:empty, [own, neighbor])
    gap = cut_by_tap(edit run, at)
    expect not gap.is_empty() and gap.all(place => place.y < 43)
  }
}

test "a cut by the rim doesn't come out against the glass" {
  var run = samples.poured(:empty, [Mark.wall(Stroke.dot(vec2(0, 158), 9))])
  gap = cut_by_tap(edit run, vec2(0, 155))
  expect gap.any(place => place.x < -7) and gap.any(place => place.x > 7)
}

test "a gate in a full pen leaves only the gap's cells at the edge, and they grow out" {
  var run = samples.grown_out(:advantage, samples.square(Vec2.zero(), 80))
  gap = cut_by_tap(edit run, vec2(80, 50))
  expect gap.size >= 14 and gap.all(place => (place.y - 50).abs() < 2)
  edge = census.edge_of(run.dish).map(id => plane.position(run.dish.tree.cells[id].site))
  expect 3 <= edge.size <= 6 and edge.all(place => (place - vec2(77, 50)).length() < 3)
  grow_for(edit run, 10)
  expect run.dish.tree.cells.any(cell => plane.position(cell.site).x > 90)
}

test "a cut goes through all of a wall in the next run, though the colony had covered some" {
  pillar = Mark.wall(Stroke.dot(vec2(40, 0), 9))
  var run = samples.poured(:empty, [])
  run.inoculate(plane.sites_around(Vec2.zero(), 42), Mix.even(), 1.0)
  pillar.apply(edit run)
  cut = Tool.gate.mark(vec2(45, 0), vec2(45, 0), run.dish, Mix.even()) else panic("it's a cut")
  expect pieces_of(walls_of(samples.poured(:empty, [pillar, cut])).into_list()) == 2
}

test "a short slip of the hand onto a wall still cuts it" {
  var run = samples.poured(:empty, [samples.wall(vec2(0, -100), vec2(0, 100))])
  use_gate(edit run, vec2(-5, -52), vec2(0, -50))
  expect pieces_of(walls_of(run).into_list()) == 2
}

// ## Sharp corners, and chinks

// All that can be reached from a site without crossing a wall.
data Area { sites: Set<Site>, reaches_rim: Bool }

fn area_at(plate: Dish, start: Site) -> Area {
  var area = Area { sites: Set(), reaches_rim: false }, waiting: List<Site> = [start]
  while waiting.pop() is some(site) {
    if plate.ground[site] is :glass {
      area.reaches_rim = true
    } else if plate.ground[site] is not :wall and not area.sites.has(site) {
      area.sites.add(site)
      waiting += lattice.neighbors(site)
    }
  }

  area
}

// Those that come within 10 cells, largest first.
fn areas_near(plate: Dish, at: Vec2) -> List<Area> {
  var areas = List<Area>()
  for site in plane.sites_around(at, 10) {
    if plate.ground[site] is :open | :cell(_) and not areas.any(area => area.sites.has(site)) {
      areas.push(area_at(plate, site))
    }
  }

  areas.sorted_by(area => -area.sites.size)
}

// Three walls from a corner of 4° to 120°. They may cross there, and go on to make a second pen.
fn pen_with_corner(corner: Vec2, edit luck: Rng) -> List<Mark> {
  turn = between(edit luck, 0, tau)
  angle = if luck.chance(0.5) {
    between(edit luck, 0.07, 0.7)
  } else {
    between(edit luck, 0.7, 2.1)
  }

  arms = [turn, turn + angle].map(way => direction(way) * between(edit luck, 12, 120))
  beyond = [F32(0), 0, 0.05, 0.8][luck.below(4)]
  (near, far) = (arms.map(arm => corner - arm * beyond), arms.map(arm => corner + arm))
  [(near[0], far[0]), (near[1], far[1]), (far[0], far[1]), (near[0], near[1])].map(
    ((from, to)) => samples.wall(from, to)
  )
}

test "a tap joins a pen to the open dish wherever both are within 10 cells, at any corner" (
  seed: u32,
) {
  set_time_limit(5m)
  var luck = random.new(seed)
  corner = direction(between(edit luck, 0, tau)) * min(between(edit luck, 0, 180), 158)
  closed = samples.poured(:empty, pen_with_corner(corner, edit luck))
  for _ in 0..12 {
    at = corner + somewhere(edit luck, 14)
    if not is_on_wall(closed.dish, at) { continue }
    areas = areas_near(closed.dish, at)
    outside = areas.filter(area => area.reaches_rim)
    var run = copy closed
    use_gate(edit run, at, at)

    // A chink of six sites or less only counts if there's nothing larger of its kind.
    for place, pen in areas.filter(area => not area.reaches_rim) {
      if outside.is_empty() or (place > 0 and pen.sites.size <= 6) { continue }
      joined = area_at(run.dish, pen.sites.key_at(0)).sites
      expect outside.any(open => {
        joined.has(open.sites.key_at(0)) and open.sites.size >= min(outside[0].sites.size, 7)
      })
    }
  }
}

fn pens_near(plate: Dish, at: Vec2) -> Int {
  areas_near(plate, at).count(area => not area.reaches_rim)
}

test "a cut goes the shortest way unless its own wall parts a pen from the open dish nearby" {
  set_time_limit(2m)
  pen = samples.square(Vec2.zero(), 40)
  needle = [vec2(-80, -10), vec2(-80, 10)].map(end => samples.wall(Vec2.zero(), end))
  for (layout, at) in [
    // These are a pillar and a wall that stand just clear of the pen's wall.
    (pen + [Mark.wall(Stroke.dot(vec2(0, 49), 5))], vec2(0, 45)),
    (pen + [samples.wall(vec2(-20, 33), vec2(20, 33))], vec2(0, 35)),
    // This is between two pens, and this is in a pen inside another.
    (pen + [samples.wall(vec2(0, -40), vec2(0, 40))], vec2(0, 31)),
    (
      samples.square(Vec2.zero(), 100) + needle + [samples.wall(vec2(-80, -10), vec2(-80, 10))],
      vec2(-14, 0),
    ),
    // This corner is of no pen, and this tap is too far from its pen.
    (needle, vec2(-14, 0)),
    (needle + [samples.wall(vec2(-80, -10), vec2(-80, 10))], vec2(-9, 0)),
    // Here the shortest way does the job.
    (pen, vec2(10, 40)),
  ] {
    plate = samples.poured(:empty, layout).dish
    expect is_on_wall(plate, at)
    expect (at, through(plate, at)) == (at, [shortest(ways_through(plate, at)).gap])
  }
}

test "a tap where two pens meet tip to tip opens both" {
  corners = [vec2(60, 30), vec2(-60, -30), vec2(-60, 30), vec2(60, -30)]
  var run =
    samples.poured(:empty, List.filled_by(4, k => samples.wall(corners[k], corners[(k + 1) % 4])))
  expect pens_near(run.dish, Vec2.zero()) == 2
  use_gate(edit run, Vec2.zero(), Vec2.zero())
  expect pens_near(run.dish, Vec2.zero()) == 0
}

test "a pillar that was built round founders isn't cut to pieces to reach them all" {
  set_time_limit(2m)
  seed = each(0..12)
  layout = [samples.dab(0, Mix.even()), Mark.wall(Stroke.dot(Vec2.zero(), 9))]
  var run = samples.poured(:empty, layout, seed: seed)
  walls = run.dish.ground.count(here => here is :wall)
  use_gate(edit run, vec2(8.6, 0), vec2(8.6, 0))
  expect 0 < walls - run.dish.ground.count(here => here is :wall) < walls / 3
}
