// Where the words that name a traced cell go, so that none hides another or is cut off. Lengths
// are in pixels.

pub data Box { left: Int, top: Int, width: Int, height: Int }

pub table Kind | width: Int {
  letter       | 20
  meeting      | 74
  founder      | 56
}

pub type Way = above | right | below | left

// A tag is pinned to the point (x, y), and goes the way that it `prefers` if there's room.
pub data Tag { kind: Kind, text: Text, x: F64, y: F64, prefers: Way }

pub data PictureSize { width: Int, height: Int }

const height = 18
const gap = 10

// A tag that would be cut off tries places that are this far apart, up to this far from its cell.
const step = 4
const farthest = 100

// Each tag's box. Earlier tags get the first choice.
pub fn lay_out(tags: [Tag], picture: PictureSize) -> List<Box> {
  claim result.size == tags.size
  claim every k, box in result { box.width == tags[k].kind.width and box.height == height }
  claim every later in 0..result.size {
    every earlier in 0..later { are_apart(result[earlier], result[later]) }
  }

  // A tag keeps off the traced cells too.
  dots = tags
    .map(tag => tag.pixel())
    .map(((x, y)) => Box { left: x - 5, top: y - 5, width: 10, height: 10 })
  var boxes = List<Box>()
  for tag in tags {
    usual = nearest_room(tag, boxes, dots)
    is_cut_off = picture.shows(tag) and not picture.holds(usual)
    boxes.push(
      if is_cut_off { nearest_room_in(picture, tag, boxes, dots) else usual } else { usual }
    )
  }

  boxes
}

fn nearest_room(tag: Tag, boxes: [Box], dots: [Box]) -> Box {
  var distance = gap
  loop {
    for way in [tag.prefers, :above, :right, :below, :left] {
      box = tag.box(way, distance)
      if box.is_clear_of(boxes) and box.is_clear_of(dots) { return box }
    }

    distance += gap
  }
}

// There's none only in a picture that's too small for its tags.
fn nearest_room_in(picture: PictureSize, tag: Tag, boxes: [Box], dots: [Box]) -> Box? {
  claim if result is some(box) {
    box.width == tag.kind.width and box.height == height and box.is_clear_of(boxes)
  }

  (x, y) = tag.pixel()
  var best: Box? = none, least = Int.max_value()
  for down in -farthest..=farthest by step {
    for across in -farthest..=farthest by step {
      (left, top) = (x + across - tag.kind.width / 2, y + down - height / 2)
      box = Box { left, top, width: tag.kind.width, height }
      squared = across * across + down * down
      if squared < least
          and picture.holds(box)
          and box.is_clear_of(boxes)
          and box.is_clear_of(dots) {
        (best, least) = (box, squared)
      }
    }
  }

  best
}

fn Tag.pixel(self) -> (Int, Int) { (@x.round().to_int_clamped(), @y.round().to_int_clamped()) }

fn Tag.box(self, way: Way, distance: Int) -> Box {
  (x, y) = @pixel()
  (left, top) = match way {
    :above => (x - @kind.width / 2, y - distance - height)
    :right => (x + distance, y - height / 2)
    :below => (x - @kind.width / 2, y + distance)
    :left => (x - distance - @kind.width, y - height / 2)
  }

  Box { left, top, width: @kind.width, height }
}

fn PictureSize.shows(self, tag: Tag) -> Bool {
  (x, y) = tag.pixel()
  0 <= x <= @width and 0 <= y <= @height
}

// The picture's size is rounded, so this leaves a pixel to spare.
fn PictureSize.holds(self, box: Box) -> Bool {
  0 < box.left < @width - box.width and 0 < box.top < @height - box.height
}

fn Box.is_clear_of(self, others: [Box]) -> Bool { others.all(other => are_apart(other, self)) }

fn are_apart(a: Box, b: Box) -> Bool {
  a.left + a.width < b.left
    or b.left + b.width < a.left
    or a.top + a.height < b.top
    or b.top + b.height < a.top
}

test "a tag goes the way that it prefers, or else another way" {
  tag = Tag { kind: :letter, text: "A", x: 100, y: 100, prefers: :above }
  expect lay_out([tag, tag], PictureSize { width: 200, height: 200 })
      .map(box => (box.left, box.top))
    == [(90, 72), (110, 91)]
}
