import shading { vec2 }
import ./samples { forked_dish }

test "two branches end where they meet, and the trunk goes on to the founder" {
  tree = forked_dish().tree
  cells = tree.cells
  traced = Trace.of(tree, [6, 5])
  expect traced.branches == [[cells[6], cells[4], cells[3]], [cells[5], cells[3]]]
  expect traced.trunk == [cells[3], cells[2], cells[0]]
  expect traced.meeting == cells[3] and traced.founders() == [cells[0]]
}

test "a touched ancestor is the meeting, even if it's the founder" {
  tree = forked_dish().tree
  cells = tree.cells
  traced = Trace.of(tree, [0, 3])
  expect traced.branches == [[cells[0]], [cells[3], cells[2], cells[0]]]
  expect traced.trunk == [cells[0]] and traced.meeting == cells[0]
}

test "strangers are each traced to their own founder" {
  tree = forked_dish().tree
  traced = Trace.of(tree, [5, 1])
  expect traced.meeting is none and traced.founders() == [tree.cells[0], tree.cells[1]]
}

test "a touch finds the nearest cell within reach" {
  expect cell_near(forked_dish(), vec2(2.5, 0.7), 3) == 5
  expect cell_near(forked_dish(), vec2(-7, 0), 3) == 1
  expect cell_near(forked_dish(), vec2(-9, 0), 3) is none
}

test "at most two cells are held" {
  expect after_touch([], 4) == [4] and after_touch([4], 9) == [4, 9]
  expect after_touch([4, 9], 2) == [2] and after_touch([4], 4) == [4]
  expect after_touch([4], none).is_empty()
}
