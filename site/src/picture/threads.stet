// Lines of descent, as ink.
import shading { rgb, white }
import ../lab/ancestry { Trace }
import ../lab/plane
import ../rules/pedigree { Cell }
import ./ink { Ink }

const shared_color = rgb(1, 0.9, 0.6)

// Only the first part of each line is drawn, by `progress` from 0 to 1.
pub fn of_trace(traced: Trace, progress: F32) -> List<Ink> {
  // Two branches reach their meeting together, and then the trunk starts.
  split: F32 = if traced.trunk.size > 1 { 0.6 } else { 1 }
  var inks = thread(traced.trunk, (progress - 0.6) / 0.4)
    .map(piece => Ink { ..piece, weight: 2, color: shared_color })
  for branch in traced.branches { inks += thread(branch, progress / split) }
  inks += traced.touched().map(cell => dot(cell, 4))
  if progress >= split and traced.meeting is some(cell) {
    inks.push(Ink { ..dot(cell, 6.5), color: shared_color })
  }

  if progress >= 1 { inks += traced.founders().map(cell => dot(cell, 4)) }
  inks
}

fn thread(line: [Cell], progress: F32) -> List<Ink> {
  steps = max(line.size - 1, 0)
  List.filled_by((F32(steps) * progress).round().to_int_clamped(0, steps), k => Ink {
    ..dot(line[k], 1.1),
    to: plane.position(line[k + 1].site),
  })
}

fn dot(cell: Cell, weight: F32) -> Ink {
  at = plane.position(cell.site)
  Ink { from: at, to: at, weight, color: white, shadow: 0.6 }
}
