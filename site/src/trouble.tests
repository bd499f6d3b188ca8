import ./rows

const offerings: List<Prop> = [:shoe, :turnip, :teapot]

fn story(throws: Row) -> Text? { find(throws, 3)?.told(offerings) }

test "each kind of trouble is told with its beat and its objects" {
  expect story([5, 3, 1]) is none
  expect story([4, 3, 2])
    == "On beat 5, the shoe, the turnip and the teapot come down in the same hand."
  expect story([5, 0]) == "On beat 6 his hand is resting, so he drops the shoe."
  expect story([4, 4]) == "On beat 4 he has a throw to make, and nothing to throw."
  expect story([3, 1]) == "Those throws leave him no hand free for the teapot."
}

test "a row is free of trouble just when it's a pattern for that many objects" {
  object_count = each(0..=7)
  for row in rows.all_rows(each(1..=5)) {
    is_sound = rows.can_be_juggled(row) and row.sum() == object_count * row.size
    expect (find(row, object_count) is none) == is_sound
  }
}

test "no fall comes too late to be found" (row: Row, object_count: Height) {
  var performance = Performance(row, object_count)
  for _ in 0..30 * row.size { _ = performance.step() }
  has_fall = performance.objects.any(object => object is :fallen(_))
  expect has_fall == (find(row, object_count) is some(:collision(_, _) | :drop(_, _)))
}

test "the trouble that's named is what happens on that beat" (row: Row, object_count: Height) {
  grief = find(row, object_count) else return
  var performance = Performance(row, object_count)
  for _ in 0..grief.beat() { _ = performance.step() }
  outcome = performance.step()
  expect match grief {
    :collision(_, objects) => outcome == :collided(objects)
    :drop(_, object) => outcome == :dropped(object)
    :empty_hand(_) => outcome == :empty_handed
    :spare(beat, object) => performance.objects[object] == :spare(beat)
  }
}

data Fall { beat: Int, objects: List<Int> }

// A plain model of the first fall. It numbers the objects as the audience offers them.
fn first_fall(row: Row, object_count: Int) -> Fall? {
  var landings = Map<Int, List<Int>>(), aimed_at = Set<Int>(), offered = 0
  for beat in 0..100 {
    height = row[beat % row.size]
    if height > 0 and not aimed_at.has(beat) and offered < object_count {
      landings[beat] = [offered]
      offered += 1
    }

    aimed_at.add(beat + height)
    objects = landings.swap_remove(beat) else continue
    if objects.size > 1 or height == 0 { return Fall { beat, objects: objects.sorted() } }
    landings.get_or_insert(beat + height, []).push(objects[0])
  }

  none
}

test "a collision's story names all that collide and no others, once each, as they were offered" {
  object_count = each(0..=7)
  for row in rows.all_rows(each(1..=5)) {
    grief = find(row, object_count)
    if first_fall(row, object_count) is some(fall) and fall.objects.size > 1 {
      names = fall.objects.map(object => "the {Prop.all[object].noun}").join(", ")
      expect grief?.told(Prop.all).replace(" and ", ", ")
        == "On beat {fall.beat + 1}, {names} come down in the same hand."
    } else {
      expect grief?.headline() != "Collision!"
    }
  }
}
