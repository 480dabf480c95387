// What a wall keeps apart, near a tap on it.
import shading { Vec2 }
import ../rules/dish { Dish }
import ../rules/lattice { Site }
import ./plane
import ./strokes { Stroke }

// A pen and the open dish have to be joined if both come this near the tap.
const reach: F32 = 10

// What a gap joins is followed this far from the tap, which is round the side of a pillar.
const lookout: F32 = 14

// A wall that's drawn freehand, to a thin tip or round founders has holes of up to this many sites.
const largest_chink = 6

// All that can be reached from some site without crossing a wall. Its `landings` are its sites that
// touch the tapped wall, within reach of the tap.
data Area { size: Int = 0, is_pen: Bool = true, landings: List<Site> = [] }

// The pens that the tapped wall has beside it, and the parts of the open dish.
pub type Parting { pens: List<Area>, outside: List<Area> }

// There's none unless this gap would leave one of those pens shut off from the open dish.
pub fn Parting.left_by(gap: Stroke, plate: Dish, tapped: Vec2) -> Parting? {
  (beside, opened) = (beside_tapped_wall(plate, tapped), Set.of(gap.sites()))
  joined = spread(gap.sites(), tapped, lookout, site => {
    plate.ground[site] is :open | :cell(_) or (plate.ground[site] is :wall and opened.has(site))
  })

  // Most gaps join all that's there. That saves exploring the whole dish in each frame's preview.
  if beside.all(site => joined.has(site)) { return none }

  areas = areas_of(plate, beside)
  pens = without_chinks(areas.filter(area => area.is_pen))
  outside = without_chinks(areas.filter(area => not area.is_pen))
  if pens.is_empty() or outside.is_empty() { return none }
  parted = Parting { pens, outside }
  if parted.goals().all(goal => goal.any(site => joined.has(site))) { none } else { parted }
}

// A gap has to come to one site in each of these.
fn Parting.goals(self) -> List<List<Site>> {
  @pens.map(pen => pen.landings) + [@outside.flat_map(area => area.landings)]
}

// The shortest strokes that lead on from a gap to each pen, and to the open dish.
pub fn Parting.links_from(self, gap: Stroke) -> List<Stroke> {
  @goals().map(goal => {
    goal
        .map(plane.position)
        .map(to => Stroke { ..gap, from: plane.nearest_on_segment(to, gap.from, gap.to), to })
        .min_by(Stroke.length)
      else panic("an area is found from a landing")
  })
}

// The tapped wall is all that's joined to the tap within reach, and not one that's only near it.
fn beside_tapped_wall(plate: Dish, tapped: Vec2) -> List<Site> {
  start = plane.nearest_site(tapped) else return []
  spread([start], tapped, reach, site => plate.ground[site] is :wall)
    .into_list()
    .filter(site => plate.ground[site] is :open | :cell(_))
}

// The sites that are come to, by going on from each that `lets_through`, which the glass mustn't.
fn spread(
  take waiting: List<Site>,
  middle: Vec2,
  radius: F32,
  lets_through: fn(Site) -> Bool,
) -> Set<Site> {
  var reached = Set<Site>()
  while waiting.pop() is some(site) {
    if reached.has(site) or (plane.position(site) - middle).length() > radius { continue }
    reached.add(site)
    if lets_through(site) {
      for stride in lattice.strides { waiting.push(site + stride) }
    }
  }

  reached
}

fn areas_of(plate: Dish, take landings: List<Site>) -> List<Area> {
  var is_seen = List.filled(lattice.site_count, false), areas = List<Area>()
  while not landings.is_empty() {
    area = explore(plate, edit is_seen, landings[0])
    areas.push(Area { ..area, landings: landings.filter(site => is_seen[site]) })
    landings.retain(site => not is_seen[site])
  }

  areas
}

fn explore(plate: Dish, edit is_seen: List<Bool>, start: Site) -> Area {
  var area = Area {}, waiting: List<Site> = [start]
  is_seen[start] = true
  while waiting.pop() is some(site) {
    area.size += 1
    for stride in lattice.strides {
      other = site + stride
      if is_seen[other] { continue }
      if plate.ground[other] is :glass { area.is_pen = false }
      if plate.ground[other] is :open | :cell(_) {
        is_seen[other] = true
        waiting.push(other)
      }
    }
  }

  area
}

// Joining every chink would wreck the wall, so one only counts if there's nothing larger.
fn without_chinks(areas: [Area]) -> List<Area> {
  largest = areas.max_by(area => area.size) else return []
  if largest.size > largest_chink {
    areas.filter(area => area.size > largest_chink)
  } else {
    [largest]
  }
}
