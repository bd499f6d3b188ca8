test "an answer may start anywhere in the loop" {
  expect starting_point([5, 3, 1], [5, 3, 1]) == 0
  expect starting_point([3, 1, 5], [5, 3, 1]) == 1
  expect starting_point([1, 5, 3], [5, 3, 1]) == 2
  expect starting_point([3], [3]) == 0
}

test "the right throws in another order are a different loop" {
  expect not is_same_loop([1, 3, 5], [5, 3, 1])
  expect not is_same_loop([5, 1, 5, 1], [5, 5, 1, 1])
}

test "part of the loop isn't the loop" { expect not is_same_loop([5, 3], [5, 3, 1]) }

test "a row repeats itself only if all of it does" {
  expect repeats_itself([3, 3]) and repeats_itself([4, 2, 4, 2])
  expect not repeats_itself([3]) and not repeats_itself([4, 2, 4, 2, 3])
}

test "a near miss is compared with the turn that it's closest to" {
  expect lined_up([7, 5, 3, 1], [3, 1, 6, 5]) == [3, 1, 7, 5]
  expect throws_in_common([3, 1, 6, 5], [3, 1, 7, 5]) == 3
  expect lined_up([5, 3, 1], [2, 2, 2]) == [5, 3, 1]
}

test "no turn is closer than the one that's lined up" (original: Row, answer: Row) {
  best = lined_up(original, answer)
  expect is_same_loop(best, original)
  for start in 0..original.size {
    expect throws_in_common(answer, turned(original, start)) <= throws_in_common(answer, best)
  }
}

expect spelled([5, 0, 4]) == "5 0 4"
