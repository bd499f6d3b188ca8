part of pattern

// Raising every throw by one puts one more object in the air.
proof fn level_throws_aloft(height: Int, beats: Int) {
  require height >= 0 and beats >= 1
  claim range_list(0, beats).sum(beat => (beat + height) / beats) == height
  decreases height

  if height > 0 {
    level_throws_aloft(height - 1, beats)
    raising_telescopes(height - 1, height, beats, beats)
  }
}

// Each raised throw lands where the next one did, so the two sums differ only at their ends.
proof fn raising_telescopes(low: Int, high: Int, beats: Int, count: Int) {
  require low >= 0 and high == low + 1 and beats >= 1 and count >= 0
  claim range_list(0, count).sum(beat => (beat + high) / beats)
    == range_list(0, count).sum(beat => (beat + low) / beats) + (count + low) / beats - low / beats
  decreases count

  if count > 0 { raising_telescopes(low, high, beats, count - 1) }
}

proof fn one_turn_later(beat: Int, beats: Int) {
  require beat >= 0 and beats >= 1
  claim (beat + beats) / beats == beat / beats + 1
  claim (beat + beats) % beats == beat % beats
}

proof fn trade_keeps_rules(before: Row, after: Row, beat: Size, gap: Size, other: Size) {
  require has_distinct_landings(before) and after.size == before.size
  require beat < before.size and 0 < gap < before.size and other == (beat + gap) % before.size
  require after[beat] == before[other] + gap and after[other] == before[beat] - gap
  require every at in 0..before.size { at == beat or at == other or after[at] == before[at] }
  claim has_distinct_landings(after)
  claim objects_aloft(after) == objects_aloft(before)

  beats = before.size
  if beat + gap < beats {
    prove other == beat + gap
  } else {
    prove other == beat + gap - beats
    one_turn_later(other + before[other], beats)
    one_turn_later(other + after[other], beats)
  }

  // The two throws have swapped the beats that they land on.
  prove landing(after, beat) == landing(before, other)
  prove landing(after, other) == landing(before, beat)

  // Change one throw at a time, and see what each does to the count.
  halfway = before.with_item_at(beat, after[beat])
  sum_differs_at(
    range_list(0, beats),
    beat,
    at => (at + before[at]) / beats,
    at => (at + halfway[at]) / beats,
  )
  sum_differs_at(
    range_list(0, beats),
    other,
    at => (at + halfway[at]) / beats,
    at => (at + after[at]) / beats,
  )
}

// Starting one beat later brings every landing a beat forward. The throw that landed on the loop's
// first beat, `wraps`, now stays up past the end of one turn fewer.
proof fn aloft_a_beat_later(before: Row, after: Row, wraps: Size, count: Size) {
  require has_distinct_landings(before) and after == before[1..] + before[..1]
  require wraps < before.size and landing(before, wraps) == 0 and count < before.size
  claim range_list(0, count).sum(beat => (beat + after[beat]) / after.size)
    == range_list(0, count + 1).sum(beat => (beat + before[beat]) / before.size)
      - before[0] / before.size
      - Int(1 <= wraps <= count)
  decreases count

  if count > 0 {
    aloft_a_beat_later(before, after, wraps, count - 1)
    one_beat_sooner(count + before[count], before.size)
  }
}

proof fn one_beat_sooner(beat: Int, beats: Int) {
  require beat >= 1 and beats >= 1
  claim (beat - 1) / beats == beat / beats - Int(beat % beats == 0)
  claim (beat - 1) % beats == if beat % beats == 0 { beats - 1 } else { beat % beats - 1 }
}

spec fn landing_of_any(row: Row, beat: Int) -> Int {
  if 0 <= beat < row.size { landing(row, beat) } else { 0 }
}

proof fn a_beat_later_keeps_rules(before: Row, after: Row) {
  require has_distinct_landings(before) and after == before[1..] + before[..1]
  claim has_distinct_landings(after)
  claim objects_aloft(after) == objects_aloft(before)

  beats = before.size
  one_turn_later(before[0], beats)
  one_beat_sooner(before[0] + beats, beats)
  prove every beat in 0..beats {
    was = landing(before, if beat + 1 == beats { 0 } else { beat + 1 })
    landing(after, beat) == if was == 0 { beats - 1 } else { was - 1 }
  } by {
    if beat + 1 < beats { one_beat_sooner(beat + 1 + before[beat + 1], beats) }
  }

  // Every beat has a throw that lands on it.
  pigeonhole_in_range(range_list(0, beats), beat => landing_of_any(before, beat), 0, beats)
  prove every wraps in 0..beats {
    if landing(before, wraps) == 0 { objects_aloft(after) == objects_aloft(before) }
  } by {
    if landing(before, wraps) == 0 { aloft_a_beat_later(before, after, wraps, beats - 1) }
  }
}

proof fn turning_keeps_rules(row: Row, start: Size) {
  require has_distinct_landings(row) and start < row.size
  claim has_distinct_landings(row[start..] + row[..start])
  claim objects_aloft(row[start..] + row[..start]) == objects_aloft(row)
  decreases start

  if start > 0 {
    turning_keeps_rules(row, start - 1)
    a_beat_later_keeps_rules(row[start - 1..] + row[..start - 1], row[start..] + row[..start])
  }
}
