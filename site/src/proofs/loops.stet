part of loops

spec fn agree_on(answer: Row, original: Row, start: Size, beat: Int) -> Bool {
  beat < 0 or answer[beat % answer.size] == original[(start + beat) % original.size]
}

// Each later beat is like the one a full cycle before it.
proof fn agreement_lasts(answer: Row, original: Row, start: Size, beat: Int) {
  require every early in 0..answer.size * original.size { agree_on(answer, original, start, early) }
  claim agree_on(answer, original, start, beat)
  decreases beat

  before = beat - answer.size * original.size
  if before >= 0 { agreement_lasts(answer, original, start, before) }
}

proof fn a_full_cycle_keeps_step(answer: Row, original: Row, start: Size) {
  require every early in 0..answer.size * original.size { agree_on(answer, original, start, early) }
  claim keeps_step(answer, original, start)

  prove every beat: Size { agree_on(answer, original, start, beat) } by {
    agreement_lasts(answer, original, start, beat)
  }
}

proof fn one_turn_keeps_step(answer: Row, original: Row, start: Size) {
  require start < original.size
  claim if answer.size == original.size {
    keeps_step(answer, original, start) == (answer == original[start..] + original[..start])
  }
}

proof fn two_turns_make_one(row: Row, once: Row, first: Size, second: Size) {
  require first < row.size and second < row.size and once == row[first..] + row[..first]

  spec both = if first + second < row.size { first + second } else { first + second - row.size }
  claim once[second..] + once[..second] == row[both..] + row[..both]
}

pub proof fn same_loop_carries_over(first: Row, second: Row, third: Row) {
  claim if is_same_loop(first, second) and is_same_loop(second, third) {
    is_same_loop(first, third)
  }

  if starting_point(first, second) is some(later)
      and starting_point(second, third) is some(sooner) {
    two_turns_make_one(third, second, sooner, later)
  }
}

pub proof fn same_loop_goes_both_ways(first: Row, second: Row) {
  claim if is_same_loop(first, second) { is_same_loop(second, first) }

  if starting_point(first, second) is some(start) {
    back = if start == 0 { 0 } else { second.size - start }
    two_turns_make_one(second, first, start, back)
  }
}

// Level throws are one throw repeated, wherever they start.
pub proof fn level_throws_repeat(level: Row, row: Row) {
  require level.size >= 2 and every height in level { height == level[0] }
  claim if is_same_loop(level, row) { repeats_itself(row) }
}
