import random
import ./loops
import ./rows { pattern_of }

// This follows the brief's words, and shares nothing with the code that makes patterns.
fn lands_twice_on_a_beat(throws: [Height]) -> Bool {
  landings = List.filled_by(60, beat => beat + throws[beat % throws.size])
  Set.of(landings).size < landings.size
}

test "every pattern can be juggled, and suits its act" (act: Act, seed: u32) {
  var rng = random.new(seed)
  throws = act.repertoire().compose([], edit rng).throws
  expect not lands_twice_on_a_beat(throws)
  expect throws.size == act.beats and throws.sum() == act.objects * act.beats
  expect throws.all(height => act.lowest <= height <= act.highest)
  expect not loops.repeats_itself(throws)
}

test "an act doesn't show the same loop twice running" (act: Act, seed: u32) {
  var rng = random.new(seed)
  first = act.repertoire().compose([], edit rng).throws
  expect not loops.is_same_loop(act.repertoire().compose([first], edit rng).throws, first)
}

test "the second act reaches all four of its loops, from each starting point" {
  var rng = random.new(1), seen = Set<Text>()
  for _ in 0..200 {
    seen.add(loops.spelled(Act.waltz.repertoire().compose([], edit rng).throws))
  }

  expect ["4 2 3", "4 4 1", "5 2 2", "5 3 1"].all(trick => seen.has(trick))
  expect seen.size == 12
}

test "a loop suits the acts that have its objects, and allow its length and heights" {
  suited: List<(List<Int>, Text)> = [
    ([5, 1], "I"),
    ([4, 4, 1], "II III VI"),
    ([6, 1, 2], "III VI"),
    ([5, 0, 4], "VI"),
    ([7, 1, 1], "VI"),
    ([5, 5, 2, 0], "IV"),
    ([7, 1, 3, 1], ""),
    ([7, 5, 3, 1], "V"),
    ([6, 4, 5, 1, 4], "VII"),
    ([5, 1, 2, 3, 4], ""),
    ([7, 7, 3, 3], "VIII"),
  ]
  for (throws, numerals) in suited {
    pattern = pattern_of(throws)
    acts = Act.all.filter(act => act.repertoire().can_deal(pattern, []))
    expect acts.map(act => Text(act.numeral)).join(" ") == numerals
    expect not acts.any(act => act.repertoire().can_deal(pattern, [pattern.turned(1).throws]))
  }
}

expect Act.opener.next() == Act.waltz
expect Act.finale.next() is none
