test "trading landings turns the cascade into well-known tricks" {
  var pattern = Pattern.plain(3, 3)
  expect pattern.throws == [3, 3, 3]
  pattern.trade_landings(0, 1, 0, 7)
  expect pattern.throws == [4, 2, 3]
  pattern.trade_landings(1, 1, 0, 7)
  expect pattern.throws == [4, 4, 1]
  pattern.trade_landings(0, 1, 0, 7)
  expect pattern.throws == [5, 3, 1]
}

test "a throw can trade with one in the next turn of the loop" {
  var pattern = Pattern.plain(3, 3)
  pattern.trade_landings(2, 2, 0, 7)
  expect pattern.throws == [3, 1, 5]
}

test "a trade that would go too high or too low changes nothing" {
  var pattern = Pattern.plain(3, 3)
  pattern.trade_landings(0, 2, 0, 4)
  pattern.trade_landings(0, 2, 2, 7)
  expect pattern.throws == [3, 3, 3]
}

expect [0, 1, 2, 3, 7].map(beat => height_on([5, 3, 1], beat)) == [5, 3, 1, 5, 3]
expect [0, 1, 2].map(beat => landing([5, 3, 1], beat)) == [2, 1, 0]
