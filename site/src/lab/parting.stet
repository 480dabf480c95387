// What a wall keeps apart, near a tap on it, so that a cut can join a pen to the open dish.
//
// rules/pens.stet won't do for this. It only says whether a cell is in some pen, and stops looking
// at the first glass. A cut has to know of pens that have no cells, of which sites are in the same
// one, and of how large each part is.
import shading { Vec2 }
import ../rules/dish { Dish }
import ../rules/lattice { Site }
import ./plane
import ./strokes { Stroke }

// A pen and the open dish have to be joined if both come this near the tap.
const reach: F32 = 10

// What a gap joins is followed this far from the tap, which is round the side of a pillar.
const lookout: F32 = 14

// A wall that's drawn freehand, to a thin tip or round founders has holes of up to this many sites.
const largest_chink = 6

// ## Near the tap

// The sites that touch the tapped wall. That's all the wall that's joined to the tap within reach,
// and not one that's only near it.
pub fn beside_tapped_wall(plate: Dish, tapped: Vec2) -> List<Site> {
  start = plane.nearest_site(tapped) else return []
  flood_near(tapped, reach, [start], site => plate.ground[site] is :wall)
    .into_list()
    .filter(site => plate.ground[site] is :open | :cell(_))
}

// The sites near the tap that could be reached from a gap, once it was cut.
pub fn joined_by(gap: Stroke, plate: Dish, tapped: Vec2) -> Set<Site> {
  opened = Set.of(gap.sites())
  flood_near(tapped, lookout, gap.sites(), site => {
    plate.ground[site] is :open | :cell(_) or (plate.ground[site] is :wall and opened.has(site))
  })
}

// The sites within a circle that are come to, by going on from each that `lets_through`, which the
// glass mustn't. Their order settles a tie between two links, so another would move some cuts.
fn flood_near(
  middle: Vec2,
  radius: F32,
  take waiting: List<Site>,
  lets_through: fn(Site) -> Bool,
) -> Set<Site> {
  var reached = Set<Site>()
  while waiting.pop() is some(site) {
    if reached.has(site) or (plane.position(site) - middle).length() > radius { continue }
    reached.add(site)
    if lets_through(site) {
      for stride in lattice.strides { waiting.push(site + stride) }
    }
  }

  reached
}

// ## In the whole dish

// A pen or the open dish, by those of its sites that touch the tapped wall.
pub type Side { at_wall: List<Site> }

// Each pen that has some of these sites, and then the open dish. There's nothing to join unless
// the wall has both kinds beside it.
pub fn sides_to_join(plate: Dish, at_wall: [Site]) -> List<Side> {
  areas = areas_of(plate, at_wall)
  pens = without_chinks(areas.filter(area => area.is_pen))
  outside = without_chinks(areas.filter(area => not area.is_pen))
  if pens.is_empty() or outside.is_empty() { return [] }
  open_dish = Side { at_wall: outside.flat_map(area => area.at_wall) }
  pens.map(pen => Side { at_wall: pen.at_wall }) + [open_dish]
}

pub fn Side.is_among(self, joined: Set<Site>) -> Bool { @at_wall.any(site => joined.has(site)) }

// The shortest stroke that leads on from a gap to this side.
pub fn Side.link_from(self, gap: Stroke) -> Stroke {
  @at_wall
      .map(plane.position)
      .map(to => Stroke { ..gap, from: plane.nearest_on_segment(to, gap.from, gap.to), to })
      .min_by(Stroke.length)
    else panic("a side is found from one of its sites")
}

// All that can be reached from some site without crossing a wall.
data Area { size: Int = 0, is_pen: Bool = true, at_wall: List<Site> = [] }

fn areas_of(plate: Dish, take at_wall: List<Site>) -> List<Area> {
  var is_seen = List.filled(lattice.site_count, false), areas = List<Area>()
  while not at_wall.is_empty() {
    area = measure_area(plate, edit is_seen, at_wall[0])
    areas.push(Area { ..area, at_wall: at_wall.filter(site => is_seen[site]) })
    at_wall.retain(site => not is_seen[site])
  }

  areas
}

// This may cover all 93,000 sites in each frame of a preview, which is too many for `flood_near`.
// Here the order doesn't matter, so each site need only be queued once.
fn measure_area(plate: Dish, edit is_seen: List<Bool>, start: Site) -> Area {
  var area = Area {}, waiting: List<Site> = [start]
  is_seen[start] = true
  while waiting.pop() is some(site) {
    area.size += 1
    for stride in lattice.strides {
      other = site + stride
      if is_seen[other] { continue }
      if plate.ground[other] is :glass { area.is_pen = false }
      if plate.ground[other] is :open | :cell(_) {
        is_seen[other] = true
        waiting.push(other)
      }
    }
  }

  area
}

// Joining every chink would wreck the wall, so one only counts if there's nothing larger.
fn without_chinks(areas: [Area]) -> List<Area> {
  largest = areas.max_by(area => area.size) else return []
  if largest.size > largest_chink {
    areas.filter(area => area.size > largest_chink)
  } else {
    [largest]
  }
}
