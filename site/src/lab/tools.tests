import random
import shading { vec2 }
import ./plane
import ./samples { somewhere, use_gate, walls_of }

test "the preview covers just the sites that the tool would wall or cut" (seed: u32) {
  set_time_limit(2m)
  var luck = random.new(seed)
  var run = samples.poured(:empty, samples.square(Vec2.zero(), 20))
  from = somewhere(edit luck, 40)
  to = if luck.chance(0.5) { from } else { somewhere(edit luck, 40) }
  (shown, before) = (gate_preview(from, to, run.dish).flat_map(Stroke.sites), walls_of(run))
  use_gate(edit run, from, to) catch WallInTheWay(_) {}
  after = walls_of(run)
  if after.any(site => not before.has(site)) {
    expect shown.all(site => after.has(site))
      and after.all(site => before.has(site) or shown.any(other => other == site))
  } else {
    expect Set.of(shown.map(site => Int(site)).filter(site => before.has(site)))
      == Set.of(before.into_list().filter(site => not after.has(site)))
    expect shown.size < 50
  }
}

test "there's no preview of a gate that the colony leaves no room for" {
  var run = samples.seeded(1)
  run.inoculate(plane.sites_around(Vec2.zero(), 60), Mix.even(), 1.0)
  expect gate_preview(vec2(20, 0), vec2(20, 0), run.dish).is_empty()
}
