import ./pattern { Row }

fn performer_at(throws: Row, object_count: Height, time: F64) -> Performer {
  var performer = Performer(throws, object_count)
  _ = performer.advance(time - performer.time)
  performer
}

fn distance(a: Point, b: Point) -> F64 { (a.x - b.x).hypot(a.y - b.y) }

test "a throw peaks on its own line, above the one before" {
  height = each(1..=7)
  performer = performer_at([height], height, (F64(height) + dwell) / 2.0)
  expect object_pose(performer, 0).at.y.is_near(peak_level(height), 0.001)
  expect peak_level(height) < peak_level(height - 1)
}

test "an odd throw crosses over, and an even one doesn't" {
  expect trail(0, 3, 3.0) == "M -40.0 470.0 Q 29.0 214.0 98.0 470.0"
  expect trail(1, 4, 5.0) == "M 40.0 470.0 Q 69.0 98.0 98.0 470.0"
  expect trail(1, 4, 3.25) == "M 40.0 470.0 Q 54.5 284.0 69.0 284.0"
}

test "an object that has been caught moves with the hand" {
  performer = performer_at([5, 3, 1], 3, 4.25)
  expect distance(object_pose(performer, 1).at, hand_position(performer, 0)) < 0.001
}

test "objects that collide do meet, and end on the floor" {
  meeting = performer_at([4, 3, 2], 3, 4.0)
  expect distance(object_pose(meeting, 0).at, object_pose(meeting, 2).at) < 0.001
  afterward = performer_at([4, 3, 2], 3, 7.0)
  expect object_pose(afterward, each(0..3)).at.y >= floor_level
}

test "nothing jumps from one frame to the next" {
  rows: List<Row> = [[5, 3, 1], [6, 0, 3], [4, 3, 2], [5, 0], [3, 1]]
  var performer = Performer(rows[each(0..5)], 3)
  for _ in 0..1500 {
    before = copy performer
    _ = performer.advance(0.01)
    for object in 0..3 {
      expect distance(object_pose(before, object).at, object_pose(performer, object).at) < 7.0
    }

    for hand in 0..2 {
      expect distance(hand_position(before, hand), hand_position(performer, hand)) < 3.0
    }
  }
}
