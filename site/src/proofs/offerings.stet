part of performance

// Why a row that can be juggled takes in as many objects as its throws average. Each throw adds its
// height to the flying that's still to be done, and each beat takes one off for every object aloft.
// A turn of the loop later, the same is left to do, so the heights add up to objects times beats.

// The height of the throw that was made `ago` beats before this one, or 0 if the act hadn't begun.
spec fn height_ago(throws: Row, beat: Size, ago: Size) -> Int {
  if ago <= beat { height_on(throws, beat - ago) } else { 0 }
}

// Of the `span` throws before this beat: how many have yet to be caught,
spec fn aloft(throws: Row, beat: Size, span: Size) -> Int {
  if span == 0 { return 0 }
  aloft(throws, beat, span - 1) + Int(height_ago(throws, beat, span) >= span)
}

// how many come down on it,
spec fn coming_down(throws: Row, beat: Size, span: Size) -> Int {
  if span == 0 { return 0 }
  coming_down(throws, beat, span - 1) + Int(height_ago(throws, beat, span) == span)
}

// and how many beats they have left to fly.
spec fn flight_left(throws: Row, beat: Size, span: Size) -> Int {
  if span == 0 { return 0 }
  flight_left(throws, beat, span - 1) + max(height_ago(throws, beat, span) - span, 0)
}

proof fn one_beat_on(throws: Row, beat: Size, next: Size, span: Height) {
  require next == beat + 1
  claim aloft(throws, next, span + 1)
    == aloft(throws, beat, span)
      - coming_down(throws, beat, span)
      + Int(height_on(throws, beat) > 0)
  claim flight_left(throws, next, span + 1)
    == flight_left(throws, beat, span) + height_on(throws, beat) - aloft(throws, next, span + 1)
  decreases span

  if span > 0 { one_beat_on(throws, beat, next, span - 1) }
}

proof fn same_a_turn_later(throws: Row, beat: Size, span: Height) {
  require span <= beat and beat + throws.size <= Size.largest()
  claim aloft(throws, beat + throws.size, span) == aloft(throws, beat, span)
  claim flight_left(throws, beat + throws.size, span) == flight_left(throws, beat, span)
  decreases span

  if span > 0 { same_a_turn_later(throws, beat, span - 1) }
}

proof fn one_comes_down_at_most(throws: Row, beat: Size, next: Size, span: Height) {
  require next == beat + 1 and lands_apart_before(throws, next)
  claim coming_down(throws, beat, span) == Int(any earlier in max(beat - span, 0)..beat {
    earlier + height_on(throws, earlier) == beat
  })

  decreases span

  if span > 0 { one_comes_down_at_most(throws, beat, next, span - 1) }
}

// Until something collides, every object that has been offered is aloft.
proof fn offerings_stay_aloft(throws: Row, beat: Size) {
  require lands_apart_before(throws, beat)
  claim offerings_before(throws, beat) == aloft(throws, beat, max_height)
  decreases beat

  if beat > 0 {
    offerings_stay_aloft(throws, beat - 1)
    one_beat_on(throws, beat - 1, beat, max_height)
    one_comes_down_at_most(throws, beat - 1, beat, max_height)
  }
}

proof fn offerings_only_grow(throws: Row, earlier: Size, later: Size) {
  require earlier <= later
  claim offerings_before(throws, earlier) <= offerings_before(throws, later)
  decreases later

  if earlier < later { offerings_only_grow(throws, earlier, later - 1) }
}

// The count never falls, and it's the same a turn later, so it has stopped.
proof fn offerings_stop(throws: Row, beat: Size) {
  require never_collides(throws) and beat >= max_height
  claim offerings_before(throws, beat) == offerings_before(throws, max_height)
  decreases beat

  from = max(beat - throws.size, max_height)
  offerings_stay_aloft(throws, from)
  offerings_stay_aloft(throws, from + throws.size)
  same_a_turn_later(throws, from, max_height)

  // The beat lies between two that have the same count.
  offerings_only_grow(throws, from, beat)
  offerings_only_grow(throws, beat, from + throws.size)
  if from < beat { offerings_stop(throws, from) }
}

// The sum of the heights of the throws before this beat.
spec fn heights_before(throws: Row, beat: Size) -> Int {
  if beat == 0 { return 0 }
  heights_before(throws, beat - 1) + height_on(throws, beat - 1)
}

proof fn flight_adds_up(throws: Row, beats: Size) {
  require never_collides(throws) and beats <= throws.size
  claim heights_before(throws, max_height + beats) - heights_before(throws, max_height)
    == offerings_before(throws, max_height) * beats
      + flight_left(throws, max_height + beats, max_height)
      - flight_left(throws, max_height, max_height)
  decreases beats

  if beats > 0 {
    beat = max_height + beats
    flight_adds_up(throws, beats - 1)
    one_beat_on(throws, beat - 1, beat, max_height)
    offerings_stay_aloft(throws, beat)
    offerings_stop(throws, beat)
  }
}

proof fn any_turn_has_the_same_sum(throws: Row, from: Height) {
  claim heights_before(throws, from + throws.size) - heights_before(throws, from) == throws.sum()
  decreases from

  if from > 0 { any_turn_has_the_same_sum(throws, from - 1) }
}
