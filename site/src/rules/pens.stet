// A pen is a part of the dish that walls shut off from the rim. Cells never close one.
import ./dish { Dish, Ground }
import ./lattice { Site, site_count }
import ./pedigree { CellId }

spec fn is_hemmed_in(ground: [Ground], part: [Site], site: Site) -> Bool {
  every other: Site {
    if lattice.are_adjacent(site, other) { part.has(other) or ground[other] is :wall }
  }
}

// Every site that's beside this part is in it too, or is a wall. So none is glass.
spec fn is_shut_off(ground: [Ground], part: [Site]) -> Bool {
  every site in part {
    ground[site] is :open | :cell(_) and is_hemmed_in(ground, part, site)
  }
}

pub spec fn is_in_pen(ground: [Ground], site: Site) -> Bool {
  any part: List<Site> { part.has(site) and is_shut_off(ground, part) }
}

type Finding = unknown | being_explored | in_pen | outside

spec fn are_true(findings: [Finding], ground: [Ground]) -> Bool {
  findings.size == site_count and every site: Site {
    if findings[site] is :in_pen | :outside {
      (findings[site] is :in_pen) == is_in_pen(ground, site)
    }
  }
}

// Those of the cells that are in a pen.
pub fn among(plate: Dish, ids: [CellId]) -> List<CellId> {
  proved require every id in ids { id < plate.tree.cells.size }

  claim every id: CellId {
    result.has(id) == (ids.has(id) and is_in_pen(plate.ground, plate.tree.cells[id].site))
  }

  if ids.is_empty() { return [] }
  cells = plate.tree.cells
  var findings = List.filled(site_count, Finding.unknown)
  for done, id in ids {
    invariant are_true(findings, plate.ground) and not findings.has(:being_explored)
    invariant every earlier in ids[..done] { findings[cells[earlier].site] is not :unknown }

    site = cells[id].site
    if findings[site] is not :unknown { continue }
    (part, finding) = explore(plate, edit findings, site)
    spec marked = findings
    for k, member in part {
      invariant findings.size == site_count and every other: Site {
        findings[other] == (if part[..k].has(other) { finding } else { marked[other] })
      }

      findings[member] = finding
    }
  }

  ids.filter(id => findings[cells[id].site] is :in_pen)
}

// Spreads out from a site until it has filled a pen, or has come to the glass or to a site that's
// known to be outside. It gives the sites that it passed, and what it found of them all.
fn explore(plate: Dish, edit findings: List<Finding>, start: Site) -> (List<Site>, Finding) {
  spec ground = plate.ground
  spec before = old findings
  proved require are_true(findings, plate.ground) and not findings.has(:being_explored)
  proved require plate.ground[start] is :open | :cell(_)

  claim result.1 == (if is_in_pen(ground, start) { :in_pen } else { :outside })
  claim result.0.has(start) and has_one_fate(ground, result.0, start)
  claim is_marked(before, findings, result.0)

  var part: List<Site> = [start], waiting: List<Site> = [start]
  findings[start] = :being_explored
  while waiting.pop() is some(site) {
    invariant part.has(start) and has_one_fate(ground, part, start)
    invariant is_marked(before, findings, part)
    invariant every member in waiting { part.has(member) }
    invariant every member in part { waiting.has(member) or is_hemmed_in(ground, part, member) }

    proof lattice.strides_lead_to_neighbors(site)
    for done, stride in lattice.strides {
      invariant part.has(start) and part.has(site) and has_one_fate(ground, part, start)
      invariant is_marked(before, findings, part)
      invariant every member in waiting { part.has(member) }
      invariant every member in part {
        member == site or waiting.has(member) or is_hemmed_in(ground, part, member)
      }

      invariant every taken in lattice.strides[..done] {
        part.has(site + taken) or ground[site + taken] is :wall
      }

      other = site + stride
      if findings[other] is :being_explored or plate.ground[other] is :wall { continue }
      proof a_pen_ends_only_at_walls(ground, site, other)
      if findings[other] is :outside or plate.ground[other] is :glass { return (part, :outside) }
      findings[other] = :being_explored
      part.push(other)
      waiting.push(other)
    }
  }

  prove is_shut_off(ground, part)
  (part, :in_pen)
}

spec fn has_one_fate(ground: [Ground], part: [Site], start: Site) -> Bool {
  every site in part {
    ground[site] is :open | :cell(_) and is_in_pen(ground, site) == is_in_pen(ground, start)
  }
}

spec fn is_marked(before: [Finding], now: [Finding], part: [Site]) -> Bool {
  now.size == site_count and every site: Site {
    now[site] == (if part.has(site) { :being_explored } else { before[site] })
  }
}

proof fn a_pen_ends_only_at_walls(ground: [Ground], a: Site, b: Site) {
  require ground.size == site_count and lattice.are_adjacent(a, b)
  require ground[a] is not :wall and ground[b] is not :wall

  claim is_in_pen(ground, a) == is_in_pen(ground, b)
  claim if ground[b] is :glass { not is_in_pen(ground, b) }
}
