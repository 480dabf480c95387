import random { Rng }
import ../rules/lattice { Site }
import ../rules/mix { Mix }
import ./culture { Culture }
import ./marks { Mark }
import ./samples { between, somewhere }
import ./tools { Tool }

// All that can be reached from a site without crossing a wall.
data Area { sites: Set<Site>, reaches_rim: Bool }

fn area_at(plate: Dish, start: Site) -> Area {
  var area = Area { sites: Set(), reaches_rim: false }, waiting: List<Site> = [start]
  while waiting.pop() is some(site) {
    if plate.ground[site] is :glass {
      area.reaches_rim = true
    } else if plate.ground[site] is not :wall and not area.sites.has(site) {
      area.sites.add(site)
      waiting += lattice.neighbors(site)
    }
  }

  area
}

// Those that come within 10 cells, largest first.
fn areas_near(plate: Dish, at: Vec2) -> List<Area> {
  var areas = List<Area>()
  for site in plane.sites_around(at, 10) {
    if plate.ground[site] is :open | :cell(_) and not areas.any(area => area.sites.has(site)) {
      areas.push(area_at(plate, site))
    }
  }

  areas.sorted_by(area => -area.sites.size)
}

fn tap_gate(edit run: Culture, at: Vec2) {
  mark = Tool.gate.mark(at, at, run.dish, Mix.even()) else panic("the tool leaves a mark")
  mark.apply(edit run)
}

// Three walls from a corner of 4° to 120°. They may cross there, and go on to make a second pen.
fn pen_with_corner(corner: Vec2, edit luck: Rng) -> List<Mark> {
  turn = between(edit luck, 0, tau)
  angle = if luck.chance(0.5) {
    between(edit luck, 0.07, 0.7)
  } else {
    between(edit luck, 0.7, 2.1)
  }

  arms = [turn, turn + angle].map(way => direction(way) * between(edit luck, 12, 120))
  beyond = [F32(0), 0, 0.05, 0.8][luck.below(4)]
  (near, far) = (arms.map(arm => corner - arm * beyond), arms.map(arm => corner + arm))
  [(near[0], far[0]), (near[1], far[1]), (far[0], far[1]), (near[0], near[1])].map(
    ((from, to)) => samples.wall(from, to)
  )
}

test "a tap joins a pen to the open dish wherever both are within 10 cells, at any corner" (
  seed: u32,
) {
  set_time_limit(5m)
  var luck = random.new(seed)
  corner = direction(between(edit luck, 0, tau)) * min(between(edit luck, 0, 180), 158)
  closed = samples.poured(:empty, pen_with_corner(corner, edit luck))
  for _ in 0..12 {
    at = corner + somewhere(edit luck, 14)
    if not is_on_wall(closed.dish, at) { continue }
    areas = areas_near(closed.dish, at)
    outside = areas.filter(area => area.reaches_rim)
    var run = copy closed
    tap_gate(edit run, at)

    // A chink of six sites or less only counts if there's nothing larger of its kind.
    for place, pen in areas.filter(area => not area.reaches_rim) {
      if outside.is_empty() or (place > 0 and pen.sites.size <= 6) { continue }
      joined = area_at(run.dish, pen.sites.key_at(0)).sites
      expect outside.any(open => {
        joined.has(open.sites.key_at(0)) and open.sites.size >= min(outside[0].sites.size, 7)
      })
    }
  }
}
