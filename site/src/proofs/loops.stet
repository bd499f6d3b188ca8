part of loops

spec fn agree_on(answer: Row, original: Row, start: Size, beat: Int) -> Bool {
  beat < 0 or answer[beat % answer.size] == original[(start + beat) % original.size]
}

// Each later beat is like the one a full cycle before it.
proof fn agreement_lasts(answer: Row, original: Row, start: Size, beat: Int) {
  require every early in 0..answer.size * original.size { agree_on(answer, original, start, early) }
  claim agree_on(answer, original, start, beat)
  decreases beat

  before = beat - answer.size * original.size
  if before >= 0 { agreement_lasts(answer, original, start, before) }
}

proof fn a_full_cycle_keeps_step(answer: Row, original: Row, start: Size) {
  require every early in 0..answer.size * original.size { agree_on(answer, original, start, early) }
  claim keeps_step(answer, original, start)

  prove every beat: Size { agree_on(answer, original, start, beat) } by {
    agreement_lasts(answer, original, start, beat)
  }
}

proof fn one_turn_keeps_step(answer: Row, original: Row, start: Size) {
  require start < original.size
  claim if answer.size == original.size {
    keeps_step(answer, original, start) == (answer == original[start..] + original[..start])
  }
}
