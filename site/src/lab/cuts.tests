import random { Rng }
import shading { vec2 }
import ../rules/lattice { Site }
import ../rules/mix { Mix }
import ./culture { Culture }
import ./marks { Mark }
import ./samples { between, somewhere }
import ./tools { Tool }

// All that can be reached from a site without crossing a wall.
data Area { sites: Set<Site>, reaches_rim: Bool }

fn area_at(plate: Dish, start: Site) -> Area {
  var area = Area { sites: Set(), reaches_rim: false }, waiting: List<Site> = [start]
  while waiting.pop() is some(site) {
    if plate.ground[site] is :glass {
      area.reaches_rim = true
    } else if plate.ground[site] is not :wall and not area.sites.has(site) {
      area.sites.add(site)
      waiting += lattice.neighbors(site)
    }
  }

  area
}

// Those that come within 10 cells, largest first.
fn areas_near(plate: Dish, at: Vec2) -> List<Area> {
  var areas = List<Area>()
  for site in plane.sites_around(at, 10) {
    if plate.ground[site] is :open | :cell(_) and not areas.any(area => area.sites.has(site)) {
      areas.push(area_at(plate, site))
    }
  }

  areas.sorted_by(area => -area.sites.size)
}

fn tap_gate(edit run: Culture, at: Vec2) {
  mark = Tool.gate.mark(at, at, run.dish, Mix.even()) else panic("the tool leaves a mark")
  mark.apply(edit run)
}

// Three walls from a corner of 4° to 120°. They may cross there, and go on to make a second pen.
fn pen_with_corner(corner: Vec2, edit luck: Rng) -> List<Mark> {
  turn = between(edit luck, 0, tau)
  angle = if luck.chance(0.5) {
    between(edit luck, 0.07, 0.7)
  } else {
    between(edit luck, 0.7, 2.1)
  }

  arms = [turn, turn + angle].map(way => direction(way) * between(edit luck, 12, 120))
  beyond = [F32(0), 0, 0.05, 0.8][luck.below(4)]
  (near, far) = (arms.map(arm => corner - arm * beyond), arms.map(arm => corner + arm))
  [(near[0], far[0]), (near[1], far[1]), (far[0], far[1]), (near[0], near[1])].map(
    ((from, to)) => samples.wall(from, to)
  )
}

test "a tap joins a pen to the open dish wherever both are within 10 cells, at any corner" (
  seed: u32,
) {
  set_time_limit(5m)
  var luck = random.new(seed)
  corner = direction(between(edit luck, 0, tau)) * min(between(edit luck, 0, 180), 158)
  closed = samples.poured(:empty, pen_with_corner(corner, edit luck))
  for _ in 0..12 {
    at = corner + somewhere(edit luck, 14)
    if not is_on_wall(closed.dish, at) { continue }
    areas = areas_near(closed.dish, at)
    outside = areas.filter(area => area.reaches_rim)
    var run = copy closed
    tap_gate(edit run, at)

    // A chink of six sites or less only counts if there's nothing larger of its kind.
    for place, pen in areas.filter(area => not area.reaches_rim) {
      if outside.is_empty() or (place > 0 and pen.sites.size <= 6) { continue }
      joined = area_at(run.dish, pen.sites.key_at(0)).sites
      expect outside.any(open => {
        joined.has(open.sites.key_at(0)) and open.sites.size >= min(outside[0].sites.size, 7)
      })
    }
  }
}

fn pens_near(plate: Dish, at: Vec2) -> Int {
  areas_near(plate, at).count(area => not area.reaches_rim)
}

test "a cut goes the shortest way unless its own wall parts a pen from the open dish nearby" {
  set_time_limit(2m)
  pen = samples.square(Vec2.zero(), 40)
  needle = [vec2(-80, -10), vec2(-80, 10)].map(end => samples.wall(Vec2.zero(), end))
  for (layout, at) in [
    // These are a pillar and a wall that stand just clear of the pen's wall.
    (pen + [Mark.wall(Stroke.dot(vec2(0, 49), 5))], vec2(0, 45)),
    (pen + [samples.wall(vec2(-20, 33), vec2(20, 33))], vec2(0, 35)),
    // This is between two pens, and this is in a pen inside another.
    (pen + [samples.wall(vec2(0, -40), vec2(0, 40))], vec2(0, 31)),
    (
      samples.square(Vec2.zero(), 100) + needle + [samples.wall(vec2(-80, -10), vec2(-80, 10))],
      vec2(-14, 0),
    ),
    // This corner is of no pen, and this tap is too far from its pen.
    (needle, vec2(-14, 0)),
    (needle + [samples.wall(vec2(-80, -10), vec2(-80, 10))], vec2(-9, 0)),
    // Here the shortest way does the job.
    (pen, vec2(10, 40)),
  ] {
    plate = samples.poured(:empty, layout).dish
    expect is_on_wall(plate, at)
    expect (at, through(plate, at)) == (at, [shortest(ways_through(plate, at)).gap])
  }
}

test "a tap where two pens meet tip to tip opens both" {
  corners = [vec2(60, 30), vec2(-60, -30), vec2(-60, 30), vec2(60, -30)]
  var run =
    samples.poured(:empty, List.filled_by(4, k => samples.wall(corners[k], corners[(k + 1) % 4])))
  expect pens_near(run.dish, Vec2.zero()) == 2
  tap_gate(edit run, Vec2.zero())
  expect pens_near(run.dish, Vec2.zero()) == 0
}

test "a pillar that was built round founders isn't cut to pieces to reach them all" {
  set_time_limit(2m)
  seed = each(0..12)
  layout = [samples.dab(0, Mix.even()), Mark.wall(Stroke.dot(Vec2.zero(), 9))]
  var run = samples.poured(:empty, layout, seed: seed)
  walls = run.dish.ground.count(here => here is :wall)
  tap_gate(edit run, vec2(8.6, 0))
  expect 0 < walls - run.dish.ground.count(here => here is :wall) < walls / 3
}
