// The shortest way through a wall. It's found from the sites, since a wall may have been drawn
// freehand, wiped in part or built round cells.
import math { tau }
import shading { Vec2, direction }
import ../rules/dish { Dish }
import ./gates { gap_radius }
import ./parting { Side }
import ./plane
import ./strokes { Stroke }

// The ways that are tried are 5° apart.
const way_count = 36

// A way is through once it has gone this far with no wall. Anything less is a chink in the wall.
const clearance: F32 = 2

// A wall's sides are jagged, so ways that differ by less than this are as short as each other.
const roughness: F32 = 1.5

// Wall that's this near a tap draws the cut toward its middle.
const surroundings: F32 = 6

// A turn in a gap counts as this many times its length, so that a straight gap is preferred.
const cost_of_turning: F32 = 3

pub fn is_on_wall(plate: Dish, point: Vec2) -> Bool {
  plane.nearest_site(point) is some(site) and plate.ground[site] is :wall
}

// A gap through the wall that was tapped. It goes the shortest way, unless that would leave a pen
// shut, as it does across the tip of a sharp corner.
pub fn through(plate: Dish, tapped: Vec2) -> List<Stroke> {
  ways = ways_through(plate, tapped)
  usual = shortest(ways).gap
  at_wall = parting.beside_tapped_wall(plate, tapped)
  joined = parting.joined_by(usual, plate, tapped)

  // Most gaps join all that's there. That saves exploring the whole dish in each frame's preview.
  if at_wall.all(site => joined.has(site)) { return [usual] }

  sides = parting.sides_to_join(plate, at_wall)
  if sides.all(side => side.is_among(joined)) { [usual] } else { joining(sides, ways) }
}

// The way that best joins these sides, with a link from it to each.
fn joining(sides: [Side], ways: [Way]) -> List<Stroke> {
  best = ways.min_by(
    way => way.length() + cost_of_turning * sides.sum(side => side.link_from(way.gap).length())
  ) else panic("a way is left")
  [best.gap] + sides.map(side => side.link_from(best.gap))
}

fn ways_through(plate: Dish, tapped: Vec2) -> List<Way> {
  // From the very edge of a pillar or a corner, the shortest way would only shave a piece off. Two
  // moves inward leave some wall on each side.
  middle = deeper_in_wall(plate, deeper_in_wall(plate, tapped))
  headings = List.filled_by(way_count, k => direction(F32(k) * tau / 2 / way_count))
  var ways = headings.map(heading => way_along(plate, middle, heading))
  if ways.any(Way.is_open) { ways.retain(Way.is_open) }
  ways
}

fn shortest(take ways: List<Way>) -> Way {
  least = ways.map(Way.length).min() else panic("a way is left")
  ways.retain(way => way.length() < least + roughness)

  // The middle one of the shortest ways is the one that runs straight across.
  ways.min_by(way => ways.sum(other => way.heading.cross(other.heading).abs()))
    else panic("the shortest is left")
}

// The middle of the wall that's round a point, unless that's off this wall.
fn deeper_in_wall(plate: Dish, point: Vec2) -> Vec2 {
  walls = walls_under(plate, Stroke.dot(point, surroundings))
  if walls.is_empty() { return point }
  var middle = Vec2.zero()
  for place in walls { middle += place / F32(walls.size) }
  if is_on_wall(plate, middle) and is_on_wall(plate, point.mix(middle, 0.5)) {
    middle
  } else {
    point
  }
}

data Way { heading: Vec2, gap: Stroke }

fn way_along(plate: Dish, middle: Vec2, heading: Vec2) -> Way {
  (from, to) = (far_side(plate, middle, -heading), far_side(plate, middle, heading))
  Way { heading, gap: Stroke { from, to, radius: gap_radius } }
}

fn Way.length(self) -> F32 { @gap.length() }

// One that comes out against the glass leads nowhere.
fn Way.is_open(self) -> Bool {
  [@gap.from - @heading, @gap.to + @heading].all(end => end.length() < plane.dish_radius)
}

// Where a gap that sets out this way has passed the last of the wall.
fn far_side(plate: Dish, start: Vec2, heading: Vec2) -> Vec2 {
  var depth: F32 = 0
  loop {
    from = start + heading * depth
    ahead = Stroke { from, to: from + heading * clearance, radius: gap_radius }
    deepest = walls_under(plate, ahead)
      .map(place => (place - start).dot(heading))
      .filter(along => depth < along <= depth + clearance)
      .max()
    depth = deepest else return from
  }
}

fn walls_under(plate: Dish, brush: Stroke) -> List<Vec2> {
  brush.sites().filter(site => plate.ground[site] is :wall).map(plane.position)
}
