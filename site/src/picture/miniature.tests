import ../lab/marks { Mark }
import ../lab/mutagen { Mutagen }
import ../lab/protocol { Protocol }
import ../lab/samples { dab, only, protocol_of }
import ../lab/strokes { Stroke }

fn color_at(pixels: [u8], x: Int, y: Int) -> u32 {
  pixels.be32(4 * ((y + 160) / 2 * side + (x + 160) / 2)) else panic("it's in the picture")
}

test "a small picture has the yeast, the walls and the food in their places" {
  added = [
    dab(-60, only(:coral)),
    samples.wall(vec2(0, -170), vec2(0, 170)),
    Mark.food(Stroke.dot(vec2(80, -60), 9)),
  ]

  pixels = of(
    Protocol { ..protocol_of(:empty, added: added), mutating: Mutagen { frequency: :off } }.grow(
      1
    ).dish
  )
  expect pixels.size == 4 * side * side and color_at(pixels, -150, -150) == 0
  expect color_at(pixels, -150, 20) == palette.color_of(:coral).rgba
  expect [-140, -1, 0, 77].all(y => color_at(pixels, 0, y) == wall_color)
  expect color_at(pixels, 80, -60) == rich_color and color_at(pixels, 80, 60) == plain_color
}

test "mutants have their own shades in it" {
  pixels = of(protocol_of(:mutants).control().grow(samples.luck(1)).dish)
  expect Set.of(List.filled_by(200, k => color_at(pixels, k - 100, 60))).size > 5
}
