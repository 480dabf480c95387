import shading { vec2 }
import ./plane
import ./samples { grow_for }
import ./strokes { wall_radius }

// A wall from rim to rim, down the middle of the dish.
const divider = Stroke { from: vec2(0, -170), to: vec2(0, 170), radius: wall_radius }

fn grown_from_the_left(layout: [Mark]) -> Culture {
  var run = samples.seeded(5)
  Mark.food(Stroke.dot(Vec2.zero(), 60)).apply(edit run)
  Mark.drop(Stroke { from: vec2(-14, -40), to: vec2(-14, 40), radius: 4 }, Mix.even())
    .apply(edit run)
  for mark in layout { mark.apply(edit run) }
  grow_for(edit run, 12)
  run
}

fn founders_on_the_right(run: Culture) -> Int {
  var founders = Set<Int?>()
  for id, cell in run.dish.tree.cells {
    if plane.position(cell.site).x > 5 { founders.add(run.dish.tree.line(id).last()) }
  }

  founders.size
}

test "nothing gets past a wall" {
  expect founders_on_the_right(grown_from_the_left([:wall(divider)])) == 0
}

test "a drop across a wall lands on both sides, and leaves the wall whole" {
  var run = samples.seeded(5)
  Mark.wall(divider).apply(edit run)
  Mark.drop(Stroke.dot(Vec2.zero(), 8), Mix.even()).apply(edit run)
  across = run.dish.tree.cells.map(cell => plane.position(cell.site).x)
  expect across.any(x => x < 0) and across.any(x => x > 0)
  expect divider.sites().all(site => run.dish.ground[site] is :wall | :glass)
}

test "a gate lets only a family or two through, even where there was a wall" {
  expect 1 <= founders_on_the_right(grown_from_the_left([:gate(divider)])) <= 2
  expect 1 <= founders_on_the_right(grown_from_the_left([:wall(divider), :gate(divider)])) <= 2
}

test "many families cross where a wall was wiped away" {
  expect founders_on_the_right(grown_from_the_left([:wall(divider), :wipe(divider)])) >= 6
}

test "a wipe turns rich food back to plain" {
  var run = samples.seeded(1)
  Mark.food(divider).apply(edit run)
  expect run.dish.agar.food[lattice.center] == agar.rich
  Mark.wipe(divider).apply(edit run)
  expect run.dish.agar.food[lattice.center] == agar.plain
}
