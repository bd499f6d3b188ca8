part of pattern

// Raising every throw by one puts one more object in the air.
proof fn level_throws_aloft(height: Int, beats: Int) {
  require height >= 0 and beats >= 1
  claim range_list(0, beats).sum(beat => (beat + height) / beats) == height
  decreases height

  if height > 0 {
    level_throws_aloft(height - 1, beats)
    raising_telescopes(height - 1, height, beats, beats)
  }
}

// Each raised throw lands where the next one did, so the two sums differ only at their ends.
proof fn raising_telescopes(low: Int, high: Int, beats: Int, count: Int) {
  require low >= 0 and high == low + 1 and beats >= 1 and count >= 0
  claim range_list(0, count).sum(beat => (beat + high) / beats)
    == range_list(0, count).sum(beat => (beat + low) / beats) + (count + low) / beats - low / beats
  decreases count

  if count > 0 { raising_telescopes(low, high, beats, count - 1) }
}

proof fn one_turn_later(beat: Int, beats: Int) {
  require beat >= 0 and beats >= 1
  claim (beat + beats) / beats == beat / beats + 1
  claim (beat + beats) % beats == beat % beats
}

proof fn trade_keeps_rules(before: Row, after: Row, beat: Size, gap: Size, other: Size) {
  require has_distinct_landings(before) and after.size == before.size
  require beat < before.size and 0 < gap < before.size and other == (beat + gap) % before.size
  require after[beat] == before[other] + gap and after[other] == before[beat] - gap
  require every at in 0..before.size { at == beat or at == other or after[at] == before[at] }
  claim has_distinct_landings(after)
  claim objects_aloft(after) == objects_aloft(before)

  beats = before.size
  if beat + gap < beats {
    prove other == beat + gap
  } else {
    prove other == beat + gap - beats
    one_turn_later(other + before[other], beats)
    one_turn_later(other + after[other], beats)
  }

  // The two throws have swapped the beats that they land on.
  prove landing(after, beat) == landing(before, other)
  prove landing(after, other) == landing(before, beat)

  // Change one throw at a time, and see what each does to the count.
  halfway = before.with_item_at(beat, after[beat])
  sum_differs_at(
    range_list(0, beats),
    beat,
    at => (at + before[at]) / beats,
    at => (at + halfway[at]) / beats,
  )
  sum_differs_at(
    range_list(0, beats),
    other,
    at => (at + halfway[at]) / beats,
    at => (at + after[at]) / beats,
  )
}
