// This follows the brief's words, and shares nothing with the code that makes patterns.
fn lands_twice_on_a_beat(throws: [Height]) -> Bool {
  landings = List.filled_by(60, beat => beat + throws[beat % throws.size])
  Set.of(landings).size < landings.size
}

test "every pattern can be juggled, and suits its act" (act: Act, seed: u32) {
  var rng = random.new(seed)
  throws = act.compose(none, edit rng).throws
  expect not lands_twice_on_a_beat(throws)
  expect throws.size == act.beats and throws.sum() == act.objects * act.beats
  expect throws.all(height => act.lowest <= height <= act.highest)
  expect not loops.repeats_itself(throws)
}

test "an act doesn't show the same loop twice running" (act: Act, seed: u32) {
  var rng = random.new(seed)
  first = act.compose(none, edit rng).throws
  expect not loops.is_same_loop(act.compose(first, edit rng).throws, first)
}

test "the second act reaches all four of its loops, from each starting point" {
  var rng = random.new(1), seen = Set<Text>()
  for _ in 0..200 {
    seen.add(loops.spelled(Act.waltz.compose(none, edit rng).throws))
  }

  expect ["4 2 3", "4 4 1", "5 2 2", "5 3 1"].all(trick => seen.has(trick))
  expect seen.size == 12
}

expect Act.opener.next() == Act.waltz
expect Act.finale.next() is none
