import ./rows

fn outcomes(throws: Row, object_count: Height, beats: Int) -> List<Outcome> {
  var performance = Performance(throws, object_count)
  List.filled_by(beats, _ => performance.step())
}

test "the audience offers an object on each beat that nothing lands on" {
  expect Performance([3], 3).objects == [:offered(0), :offered(1), :offered(2)]
  expect Performance([5, 1], 3).objects == [:offered(0), :offered(1), :offered(3)]
  expect Performance([0, 4, 5], 3).objects == [:offered(1), :offered(2), :offered(4)]
}

test "an object is thrown again after as many beats as its height" {
  var performance = Performance([5, 3, 1], 3)
  for _ in 0..5 { _ = performance.step() }
  expect performance.objects == [:thrown(0, 5), :thrown(4, 3), :thrown(3, 5)]
}

test "two objects that land together both fall" {
  var performance = Performance([4, 3, 5], 4)
  for _ in 0..4 { expect performance.step() is :threw(_) }
  expect performance.step() == :collided([0, 1])
  expect performance.objects == [:fallen(4), :fallen(4), :thrown(2, 5), :thrown(3, 4)]
}

test "an object that lands on a rest is dropped" {
  expect outcomes([3, 0], 1, 4) == [:threw(3), :rested, :empty_handed, :dropped(0)]
}

test "a row for more objects leaves a hand empty, and one for fewer leaves a spare" {
  expect outcomes([4], 3, 4) == [:threw(4), :threw(4), :threw(4), :empty_handed]
  expect Performance([2], 3).objects == [:offered(0), :offered(1), :spare(9)]
}

test "every pattern takes in as many objects as its average, and makes every throw" {
  for row in rows.all_rows(each(1..=5)).filter(rows.can_be_juggled) {
    var performance = Performance(row, row.sum() / row.size)
    expect performance.objects.all(object => object is :offered(_))
    for beat in 0..40 {
      height = row[beat % row.size]
      expect performance.step() == if height == 0 { :rested } else { :threw(height) }
    }
  }
}
