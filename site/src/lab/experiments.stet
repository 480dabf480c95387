// The ready-made dishes, each of which shows one idea.
import math { tau }
import shading { Vec2, direction, random, sqrt, vec2 }
import ../rules/lattice
import ../rules/mix { Mix, Portion }
import ../rules/strain { Dye }
import ./marks { Mark }
import ./mutagen { Mutagen }
import ./plane
import ./protocol { Protocol }
import ./strokes { Stroke, wall_radius }

pub table Experiment | title: Str {
  luck               | "Pure luck"
  advantage          | "A slight advantage"
  gates              | "Narrow gates"
  obstacles          | "Obstacles"
  feast              | "Rich food"
  lane               | "A straight race"
  mutants            | "One cell"
  empty              | "Empty dish"
}

pub fn Experiment.lesson(self) -> Str {
  match self {
    :luck => "All five colors grow at the same rate. Luck at the edge still sorts them into wedges, and picks new winners each run."
    :advantage => "Gold starts rare, but divides 15% faster. If it survives its early luck, it curves outward into flares and bulges ahead."
    :gates => "Whoever reaches a gate first nearly always founds everything behind it. A color can vanish here without being any worse."
    :obstacles => "Lines that run straight into a pillar end there. Those that graze its sides inherit most of the ground behind it."
    :feast => "Every color grows twice as fast on rich food. These bulges look like an advantage, but they go to whoever was nearest."
    :lane => "In a lane the edge can't get longer, so no wedge is ever safe. Luck alone keeps squeezing families out, all the way to the end."
    :mutants => "Everything here descends from one cell. Each mutation starts a new shade. Most are buried at once, and a few faster ones flare out."
    :empty => "Mix the pipette, dab some yeast, and add walls, gates and food of your own."
  }
}

pub fn Experiment.mix(self) -> Mix {
  claim result.portions.size == Dye.all.size
  claim every place, portion in result.portions { portion.dye == Dye.all[place] }
  claim result.lists_each_color_once()

  // A class is never shown an advantage and told that it's luck.
  claim every portion in result.portions {
    portion.rate == (if self is :advantage and portion.dye is :gold { 115 } else { 100 })
  }

  claim if self is not :advantage | :mutants {
    every portion in result.portions { portion.parts == result.portions[0].parts > 0 }
  }

  // Nor does Gold win by numbers.
  claim if self is :advantage {
    every portion in result.portions {
      portion.dye is :gold or 0 < result.portions[Int(Dye.gold)].parts < portion.parts
    }
  }

  Mix { portions: Dye.all.map(dye => portion_of(self, dye)) }
}

table portion_of(experiment: Experiment, dye: Dye) -> Portion {
  :advantage | :gold => Portion { dye, parts: 5, rate: 115 }
  :mutants   | :sky  => Portion { dye }
  :mutants   | _     => Portion { dye, parts: 0 }
  _          | _     => Portion { dye }
}

pub fn Experiment.mutagen(self) -> Mutagen {
  claim result.changes_rate == (self is :mutants)

  if self is :mutants { Mutagen { frequency: :common, changes_rate: true } } else { Mutagen {} }
}

pub fn Experiment.layout(self, pipette: Mix) -> List<Mark> {
  claim every mark in result { mark.has_no_yeast_but(pipette) }
  claim every mark in result { mark is not :streak(_, _, _) }  // So all its yeast is measured out.

  // A new dish has no food at all, and a wipe leaves plain agar, so this is what fills it.
  plain_agar = Mark.wipe(Stroke.dot(Vec2.zero(), plane.dish_radius + 1))
  drop = Mark.drop(Stroke.dot(Vec2.zero(), 28), pipette)
  match self {
    :luck | :advantage => [plain_agar, drop]
    :gates => [plain_agar, drop]
      + gated_ring(58, gates: 6, turn: 0)
      + gated_ring(108, gates: 3, turn: tau / 4)
    :obstacles => [plain_agar, drop] + pillars()
    :feast => [plain_agar, drop] + spiral_roads()
    :lane => [plain_agar] + lane(pipette)
    :mutants => [plain_agar, :lone_cell(lattice.center, pipette)]
    :empty => [plain_agar]
  }
}

// Whether a dish differs from the experiment as it comes. An empty one is there to be changed.
pub fn Experiment.is_changed_in(self, used: Protocol) -> Bool {
  self is not :empty and used != Protocol { layout: @layout(@mix()), mutating: @mutagen() }
}

// A ring of straight walls, with evenly spaced gates. The first gate is at the angle `turn`.
fn gated_ring(radius: F32, gates: Int = 1, turn: F32 = 0) -> List<Mark> {
  pieces = 36
  List.filled_by(pieces, k => {
    from = direction(turn + (F32(k) - 0.5) * tau / F32(pieces)) * radius
    to = direction(turn + (F32(k) + 0.5) * tau / F32(pieces)) * radius
    piece = Stroke { from, to, radius: wall_radius }
    if k % (pieces / gates) == 0 { Mark.gate(piece) } else { Mark.wall(piece) }
  })
}

// They're spread like a sunflower's seeds, so no two touch.
fn pillars() -> List<Mark> {
  List.filled_by(22, k => {
    at = direction(F32(k) * plane.golden_angle) * (27.5 * sqrt(F32(k) + 4))
    Mark.wall(Stroke.dot(at, 7 + random(k) * 9))
  })
}

// A long drop of yeast lies along the closed end of a lane, whose sides run to the rim.
fn lane(pipette: Mix) -> List<Mark> {
  (left, right) = (vec2(-88, 118), vec2(88, 118))
  [
    :wall(Stroke { from: left, to: right, radius: wall_radius }),
    :wall(Stroke { from: left, to: vec2(left.x, -plane.dish_radius), radius: wall_radius }),
    :wall(Stroke { from: right, to: vec2(right.x, -plane.dish_radius), radius: wall_radius }),
    :drop(Stroke { from: left + vec2(6, -6), to: right + vec2(-6, -6), radius: 5 }, pipette),
  ]
}

fn spiral_roads() -> List<Mark> {
  var roads = List<Mark>()
  for road in 0..3 {
    for step in 0..20 {
      roads.push(:food(Stroke {
        from: on_spiral(road, step),
        to: on_spiral(road, step + 1),
        radius: 8,
      }))
    }
  }

  roads
}

fn on_spiral(road: Int, step: Int) -> Vec2 {
  direction(F32(road) * tau / 3 + F32(step) * 0.075) * (42 + F32(step) * 5.3)
}
