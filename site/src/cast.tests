import ./rows { pattern_of }

test "a look's time runs from her first beat, and only a look runs out" {
  shower = pattern_of([5, 1])
  var look = Cast.for_look(shower, 10)

  // The curtain takes three beats to rise.
  for (beats, time_used) in [(3.0, 0.0), (5.0, 0.5), (5.0, 1.0)] {
    expect not look.is_out_of_time()
    _ = look.advance(beats)
    expect look.time_used() == time_used
  }

  expect look.is_out_of_time()
  var other = if each(false, true) { Cast.for_warm_up(3) } else { Cast.for_verdict([3], shower) }
  _ = other.advance(100.0)
  expect not other.is_out_of_time()
}

test "the band is given her throws in a look, and Wilf's at a verdict" {
  shower = pattern_of([5, 1])
  var look = Cast.for_look(shower, 10), verdict = Cast.for_verdict([4, 2], shower)
  expect look.advance(4.0) == [:threw(5), :threw(1)]
  expect verdict.advance(4.0) == [:threw(4), :threw(2)]
}
