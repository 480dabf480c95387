import random { Rng }

// The tags of two cells, and of their meeting and founder or else their two founders.
fn four_tags(edit luck: Rng, x: F64, y: F64) -> List<Tag> {
  third: (Kind, Way) =
    [(Kind.meeting, Way.right), (Kind.meeting, Way.above), (Kind.founder, Way.below)][luck.below(3)]
  spread = [0.0, 10.0, 40.0, 120.0][luck.below(4)]
  [(Kind.letter, Way.above), (Kind.letter, Way.above), third, (Kind.founder, Way.below)].map(
    ((kind, prefers)) => {
      (across, down) = (luck.float() - 0.5, luck.float() - 0.5)
      Tag { kind, text: "", x: x + across * spread, y: y + down * spread, prefers }
    }
  )
}

// It's most often at one end or the other.
fn place_along(edit luck: Rng, length: Int) -> F64 {
  F64([0, length, luck.below(30), length - luck.below(30), luck.below(length)][luck.below(5)])
}

fn distance_from_cell(box: Box, tag: Tag) -> F64 {
  x = tag.x.clamp(F64(box.left), F64(box.left + box.width))
  y = tag.y.clamp(F64(box.top), F64(box.top + box.height))
  (x - tag.x).hypot(y - tag.y)
}

test "every tag whose cell is in the picture is wholly in it, and near its cell" (seed: u32) {
  var luck = random.new(seed)
  for _ in 0..200 {
    picture = PictureSize { width: luck.between(200, 900), height: luck.between(150, 900) }
    (x, y) = (place_along(edit luck, picture.width), place_along(edit luck, picture.height))
    tags = four_tags(edit luck, x, y)
    for k, box in lay_out(tags, picture) {
      tag = tags[k]
      if 0.0 <= tag.x <= F64(picture.width) and 0.0 <= tag.y <= F64(picture.height) {
        expect 0 <= box.left and box.left + box.width <= picture.width
        expect 0 <= box.top and box.top + box.height <= picture.height
        expect distance_from_cell(box, tag) <= 80.0
      }
    }
  }
}

test "a tag whose cell is out of view stays with its cell" {
  (x, y) = each((-1.0, 50.0), (301.0, 50.0), (50.0, -1.0), (50.0, 340.0), (-900.0, 4000.0))
  tag = Tag { kind: :letter, text: "A", x, y, prefers: :above }
  box = lay_out([tag], PictureSize { width: 300, height: 300 })[0]
  expect (F64(box.left), F64(box.top)) == (x - 10.0, y - 28.0)
}

test "tags still get places in a picture that's too small for them" {
  var luck = random.new(1)
  side = each(1, 20, 60)
  expect lay_out(four_tags(edit luck, 0.5, 0.5), PictureSize { width: side, height: side }).size
    == 4
}
