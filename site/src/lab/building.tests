import shading { vec2 }
import ./plane
import ./samples
import ./strokes { wall_radius }

// A colony covers all that's within 20 cells of the center, and there's a large pillar to its
// right.
fn crowded_dish() -> Dish {
  var run = samples.seeded(1)
  run.inoculate(plane.sites_around(Vec2.zero(), 20), Mix.even(), 1.0)
  Mark.wall(Stroke.dot(vec2(80, 0), 20)).apply(edit run)
  run.dish
}

fn holding(tool: Tool) -> Builder { Builder { tool, pipette: Mix.even() } }

const out_of_yeast = Builder { tool: :yeast, pipette: samples.in_parts([0, 0, 0, 0, 0]) }

// The answer to each move along the middle of the dish, and then to letting go.
fn answers_to_drag(builder: Builder, places: [F32]) -> List<Answer> {
  (plate, points) = (crowded_dish(), places.map(x => vec2(x, 0)))
  var going: Drag? = none, answers = List<Answer>()
  for k in 1..points.size {
    answers.push(builder.move(edit going, points[k - 1], points[k], plate))
  }

  ended = going else panic("it has moved")
  answers + [builder.let_go(ended, points[points.size - 1], plate)]
}

fn along(from: F32, to: F32, radius: F32) -> Stroke {
  Stroke { from: vec2(from, 0), to: vec2(to, 0), radius }
}

test "a tap is refused where it would do nothing" {
  plate = crowded_dish()
  expect holding(:wall).tap(Vec2.zero(), plate) == :refuse(:no_room)
  expect holding(:wall).tap(vec2(18, 0), plate) is :build([:wall(_)])
  expect holding(:yeast).tap(vec2(80, 0), plate) == :refuse(:no_room)
  expect holding(:wipe).tap(vec2(80, 0), plate) is :build([:wipe(_)])
  expect out_of_yeast.tap(vec2(0, 80), plate) == :refuse(:empty_pipette)
}

test "the first refusal that holds is the one that's given" {
  plate = crowded_dish()
  expect out_of_yeast.tap(Vec2.zero(), plate) == :refuse(:empty_pipette)
  expect Builder { ..out_of_yeast, is_trial_dish_open: true }.tap(Vec2.zero(), plate)
    == :refuse(:in_trial_dish)
}

test "a drag's pieces are held back until one has room, and then they're all built" {
  pieces = [along(0, -5, 8), along(-5, -30, 8), along(-30, 0, 8), along(0, 5, 8)].map(Mark.wipe)
  expect answers_to_drag(holding(:wipe), [0, -5, -30, 0, 5])
    == [:nothing, :build(pieces[..2]), :build([pieces[2]]), :build([pieces[3]]), :nothing]
  expect answers_to_drag(holding(:wipe), [0, -5, 5]) == [:nothing, :nothing, :refuse(:no_room)]
}

test "a gate is built or refused when it's let go" {
  gate = Mark.gate(along(-30, -60, wall_radius))
  expect answers_to_drag(holding(:gate), [-30, -90, -60]) == [:nothing, :nothing, :build([gate])]
  expect answers_to_drag(holding(:gate), [-10, -90, 10]) == [:nothing, :nothing, :refuse(:no_room)]
  expect answers_to_drag(holding(:gate), [50, 110]) == [:nothing, :refuse(:wall_in_the_way)]
}

test "a drag in a trial's dish is refused once, as it sets off, unless it's of Trace" {
  tool = each(Tool.all)
  first: Answer = if tool is :trace { :nothing } else { :refuse(:in_trial_dish) }
  expect answers_to_drag(Builder { ..holding(tool), is_trial_dish_open: true }, [0, -5, -60])
    == [first, :nothing, :nothing]
}
