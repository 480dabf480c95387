// Dishes and steps that several tests share.
import math { tau }
import random { Rng }
import shading { Vec2, direction, vec2 }
import ../rules/dish { Dish, Ticket }
import ../rules/lattice { Side }
import ../rules/mix { Mix, Parts, Portion }
import ../rules/strain { Dye, Rate, Strain }
import ./census { Census }
import ./culture { Culture }
import ./experiments { Experiment }
import ./marks { Mark }
import ./mutagen { Mutagen }
import ./protocol { Protocol }
import ./strokes { Stroke, wall_radius }
import ./tools { Tool }

// A test has to pass with any luck, so slow/other-luck.sh tries other numbers here.
const first_seed = 0

pub fn luck(seed: Int) -> Int { first_seed + seed }
pub fn seeded(seed: Int) -> Culture { Culture(luck(seed)) }

pub fn between(edit luck: Rng, low: F32, high: F32) -> F32 {
  low + F32(luck.float()) * (high - low)
}

pub fn somewhere(edit luck: Rng, reach: F32) -> Vec2 {
  direction(between(edit luck, 0, tau)) * between(edit luck, 0, reach)
}

pub fn only(kept: Dye) -> Mix {
  Mix { portions: Dye.all.map(dye => Portion { dye, parts: if dye == kept { 10 } else { 0 } }) }
}

// Each color's parts, in the pipette's order.
pub fn in_parts(parts: [Parts]) -> Mix {
  Mix { portions: Dye.all.map(dye => Portion { dye, parts: parts[Int(dye)] }) }
}

pub fn with_rate(take pipette: Mix, dye: Dye, rate: Rate) -> Mix {
  pipette.portions[Int(dye)].rate = rate
  pipette
}

pub fn dab(x: F32, pipette: Mix) -> Mark { :drop(Stroke.dot(vec2(x, 0), 8), pipette) }

pub fn wall(from: Vec2, to: Vec2) -> Mark { :wall(Stroke { from, to, radius: wall_radius }) }

// Four walls, each of which is `half` from the middle.
pub fn square(middle: Vec2, half: F32) -> List<Mark> {
  corners = [vec2(-1, -1), vec2(1, -1), vec2(1, 1), vec2(-1, 1)].map(way => middle + way * half)
  List.filled_by(4, k => wall(corners[k], corners[(k + 1) % 4]))
}

pub fn protocol_of(experiment: Experiment, added: [Mark] = []) -> Protocol {
  Protocol { layout: experiment.layout(experiment.mix()) + added, mutating: experiment.mutagen() }
}

pub fn grow_for(edit run: Culture, hours: Int, mutating: Mutagen = Mutagen {}) {
  for _ in 0..hours * culture.ticks_per_hour { run.tick(mutating) }
}

// An experiment at hour 0, with a person's own marks added.
pub fn poured(experiment: Experiment, added: [Mark], seed: Int = 0) -> Culture {
  var run = seeded(seed)
  for mark in experiment.layout(experiment.mix()) + added { mark.apply(edit run) }
  run
}

// The same, when its run has ended.
pub fn grown_out(experiment: Experiment, added: [Mark], seed: Int = 0) -> Culture {
  var run = poured(experiment, added, seed: seed)
  while Census.of(run.dish).is_growing { grow_for(edit run, 10, mutating: experiment.mutagen()) }
  run
}

// Taps or drags the Gate tool. It fails if a wall is in the way.
pub fn use_gate(edit run: Culture, from: Vec2, to: Vec2) {
  mark = Tool.gate.mark(from, to, run.dish, Mix.even()) else panic("the tool leaves a mark")
  mark.apply(edit run)
}

pub fn walls_of(run: Culture) -> Set<Int> {
  var walls = Set<Int>()
  for site, here in run.dish.ground {
    if here is :wall { walls.add(site) }
  }

  walls
}

// A founder in the center has a line that runs east and forks at cell 3. One cell is born an hour.
//
//   1     0 ─ 2 ─ 3 ─ 4 ─ 6
//                 └── 5
pub fn forked_dish() -> Dish {
  var plate = Dish()
  plate.add_founder(lattice.center, Strain { dye: :mint })
  plate.add_founder(lattice.center - 5, Strain { dye: :gold, rate: 115 })
  births: List<(Int, Side)> = [
    (1, :west),
    (2, :west),
    (3, :west),
    (2 + lattice.width, :north_west),
    (4, :west),
  ]
  for (offset, side) in births {
    for _ in 0..60 { plate.tick() }
    plate.set_food(lattice.center + offset, 1)
    plate.bud(Ticket { site: lattice.center + offset, side, roll: 0 })
  }

  plate
}
