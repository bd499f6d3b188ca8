import ./rows

const offerings: List<Prop> = [:shoe, :turnip, :teapot]

fn story(throws: Row) -> Text? { find(throws, 3)?.told(offerings) }

test "each kind of trouble is told with its beat and its objects" {
  expect story([5, 3, 1]) is none
  expect story([4, 3, 2])
    == "On beat 5, the shoe, the turnip and the teapot come down in the same hand."
  expect story([5, 0]) == "On beat 6 his hand is resting, so he drops the shoe."
  expect story([4, 4]) == "On beat 4 he has a throw to make, and nothing to throw."
  expect story([3, 1]) == "Those throws leave him no hand free for the teapot."
}

test "a row is free of trouble just when it's a pattern for that many objects" {
  object_count = each(0..=7)
  for row in rows.all_rows(each(1..=5)) {
    is_sound = rows.can_be_juggled(row) and row.sum() == object_count * row.size
    expect (find(row, object_count) is none) == is_sound
  }
}

test "no fall comes too late to be found" (row: Row, object_count: Height) {
  var performance = Performance(row, object_count)
  for _ in 0..30 * row.size { _ = performance.step() }
  has_fall = performance.objects.any(object => object is :fallen(_))
  expect has_fall == (find(row, object_count) is some(:collision(_, _, _) | :drop(_, _)))
}

test "the trouble that's named is what happens on that beat" (row: Row, object_count: Height) {
  grief = find(row, object_count) else return
  var performance = Performance(row, object_count)
  for _ in 0..grief.beat() { _ = performance.step() }
  outcome = performance.step()
  expect match grief {
    :collision(_, first, second) => outcome == :collided(first, second)
    :drop(_, object) => outcome == :dropped(object)
    :empty_hand(_) => outcome == :empty_handed
    :spare(beat, object) => performance.objects[object] == :spare(beat)
  }
}
