import math { tau }
import random
import shading { direction }
import ../rules/mix { Mix }
import ./marks { Mark }
import ./samples { grow_for, somewhere, use_gate, walls_of }
import ./tools { Tool, WallInTheWay }

test "yeast gets through a tapped gate, whichever way it faces" {
  outward = direction(F32(each(0..24)) * 0.27)
  var run = samples.seeded(1)
  Mark.food(Stroke.dot(outward * 50, 20)).apply(edit run)
  for (tool, distance) in [(Tool.gate, F32(50)), (Tool.yeast, F32(39))] {
    mark = tool.mark(outward * distance, outward * distance, run.dish, Mix.even()) else continue
    mark.apply(edit run)
  }

  grow_for(edit run, 15)
  places = run.dish.tree.cells.map(cell => plane.position(cell.site))
  expect places.any(place => place.dot(outward) > 60)

  // The gap is three cells wide.
  in_gap = places.filter(place => (place.dot(outward) - 50).abs() < 0.6)
  expect in_gap.all(place => place.cross(outward).abs() < 1.6)
}

test "any other gate is built as ever, unless that would leave a wall in its way" (seed: u32) {
  set_time_limit(2m)
  var luck = random.new(seed)
  middle = somewhere(edit luck, 100)
  var run = samples.poured(:empty, [
    samples.wall(middle + somewhere(edit luck, 40), middle + somewhere(edit luck, 40)),
    Mark.wall(Stroke.dot(middle + somewhere(edit luck, 40), 9)),
  ])

  before = walls_of(run)
  is_tap = luck.chance(0.5) and plane.sites_around(middle, 1).all(site => not before.has(site))
  along = if is_tap {
    middle.normalize_or_zero().perpendicular()
  } else {
    direction(samples.between(edit luck, 0, tau))
  }

  (from, to) = (middle - along * 35, middle + along * 35)
  var built = copy run
  Mark.gate(Stroke { from, to, radius: wall_radius }).apply(edit built)
  is_blocked = walls_of(built).any(site => {
    offset = plane.position(site) - middle
    offset.length() <= 8 and offset.dot(along).abs() < 1.5
  })

  (pressed, lifted) = if is_tap { (middle, middle) } else { (from, to) }
  use_gate(edit run, pressed, lifted) catch WallInTheWay(_) {}
  expect walls_of(run) == (if is_blocked { before } else { walls_of(built) })
}
