import ./rows

test "an answer may start anywhere in the loop" {
  expect starting_point([5, 3, 1], [5, 3, 1]) == 0
  expect starting_point([3, 1, 5], [5, 3, 1]) == 1
  expect starting_point([1, 5, 3], [5, 3, 1]) == 2
  expect starting_point([3], [3]) == 0
}

test "the right throws in another order are a different loop" {
  expect not is_same_loop([1, 3, 5], [5, 3, 1])
  expect not is_same_loop([5, 1, 5, 1], [5, 5, 1, 1])
}

test "part of the loop isn't the loop" { expect not is_same_loop([5, 3], [5, 3, 1]) }

test "an answer joins a loop if it goes round a whole number of times" {
  expect joining_point([5, 1, 5, 1], [5, 1]) == 0 and joining_point([1, 5, 1, 5, 1, 5], [5, 1]) == 1
  expect joining_point([5, 1, 5], [5, 1]) is none and joining_point([5], [5, 1]) is none
  expect joining_point([4, 4, 1, 4, 1, 4], [4, 4, 1]) is none
}

test "a loop is joined by just its turns, written once or several whole times" {
  loops: List<Row> = [[5, 1], [4, 4, 1], [5, 3, 1, 3]]
  original = loops[each(0..3)]
  var right = List<Row>()
  for start in 0..original.size {
    turn = turned(original, start)
    right.extend([turn, turn + turn])
  }

  for answer in rows.all_rows(each(1..=4)) {
    expect (joining_point(answer, original) is not none) == right.has(answer)
  }
}

test "a row repeats itself only if all of it does" {
  expect repeats_itself([3, 3]) and repeats_itself([4, 2, 4, 2])
  expect not repeats_itself([3]) and not repeats_itself([4, 2, 4, 2, 3])
}

test "a near miss is compared with the turn that it's closest to" {
  expect lined_up([7, 5, 3, 1], [3, 1, 6, 5]) == [3, 1, 7, 5]
  expect throws_in_common([3, 1, 6, 5], [3, 1, 7, 5]) == 3
  expect lined_up([5, 3, 1], [2, 2, 2]) == [5, 3, 1]
}

test "no turn is closer than the one that's lined up" (original: Row, answer: Row) {
  best = lined_up(original, answer)
  expect is_same_loop(best, original)
  for start in 0..original.size {
    expect throws_in_common(answer, turned(original, start)) <= throws_in_common(answer, best)
  }
}

expect spelled([5, 0, 4]) == "5 0 4"
