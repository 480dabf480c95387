import shading { direction }
import ../rules/mix { Portion }
import ./census { Census }
import ./culture { Culture }
import ./plane
import ./samples

test "yeast gets through a tapped gate, whichever way it faces" {
  outward = direction(F32(each(0..24)) * 0.27)
  var run = samples.seeded(1)
  Mark.food(Stroke.dot(outward * 50, 20)).apply(edit run)
  for (tool, distance) in [(Tool.gate, F32(50)), (Tool.yeast, F32(39))] {
    mark = tool.mark(outward * distance, outward * distance, Mix.even()) else continue
    mark.apply(edit run)
  }

  run.grow_for(15)
  places = run.dish.tree.cells.map(cell => plane.position(cell.site))
  expect places.any(place => place.dot(outward) > 60)

  // The gap is three cells wide.
  in_gap = places.filter(place => (place.dot(outward) - 50).abs() < 0.6)
  expect in_gap.all(place => place.cross(outward).abs() < 1.6)
}

test "a tap is refused where it would do nothing" {
  var run = samples.seeded(1)
  run.inoculate(plane.sites_around(Vec2.zero(), 20), Mix.even(), 1.0)
  Mark.wall(Stroke.dot(vec2(80, 0), 20)).apply(edit run)
  expect Tool.wall.refusal(Vec2.zero(), run.dish, Mix.even()) is not none
  expect Tool.wall.refusal(vec2(18, 0), run.dish, Mix.even()) is none
  expect Tool.yeast.refusal(vec2(80, 0), run.dish, Mix.even()) is not none
  expect Tool.wipe.refusal(vec2(80, 0), run.dish, Mix.even()) is none

  empty = Mix { portions: [Portion { dye: :coral, parts: 0 }] }
  expect Tool.yeast.refusal(vec2(0, 80), run.dish, empty) is not none
}

// ## Gates where there are walls already

fn use_gate(edit run: Culture, from: Vec2, to: Vec2) {
  mark = Tool.gate.mark(from, to, Mix.even()) else panic("the tool leaves a mark")
  mark.apply(edit run)
}

fn walls_of(run: Culture) -> Set<Int> {
  var walls = Set<Int>()
  for site, here in run.dish.ground {
    if here is :wall { walls.add(site) }
  }

  walls
}

test "a tap cuts through a wall that points at the center, and through a pillar" {
  var run = samples.poured(:empty, [
    samples.wall(vec2(0, -170), vec2(0, 170)),
    Mark.wall(Stroke.dot(vec2(80, -60), 9)),
  ])

  before = walls_of(run)
  for at in [vec2(0, -80), vec2(80, -60)] { use_gate(edit run, at, at) }
  expect walls_of(run).count(site => not before.has(site)) == 0

  Mark.drop(Stroke.dot(vec2(-40, -100), 8), Mix.even()).apply(edit run)
  while Census.of(run.dish).is_growing { run.grow_for(10) }
  expect not run.dish.ground.has(:open)
}
