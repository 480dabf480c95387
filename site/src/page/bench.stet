// The dish that's on the bench, and the clock that grows it.
import shading { Vec2 }
import ../lab/culture { Culture }
import ../lab/plane
import ../rules/agar
import ../rules/mix { Mix }

pub var current = first_culture()

fn first_culture() -> Culture {
  var first = Culture(Random.below(1 << 40))
  first.feed(plane.sites_around(Vec2.zero(), plane.dish_radius + 1), agar.plain)
  first.inoculate(plane.sites_around(Vec2.zero(), 26), Mix.even(), 0.6)
  first
}

// An hour in the dish takes a second.
task grow {
  var last_frame = await Window.next_frame(), ticks_due = 0.5
  loop {
    now = await Window.next_frame()

    // A hidden tab gets no frames, so the gap is limited.
    ticks_due += min(now - last_frame, 250.0) / 1000.0 * F64(culture.ticks_per_hour)
    last_frame = now
    while ticks_due >= 1.0 {
      @current.tick()
      ticks_due -= 1.0
    }
  }
}
