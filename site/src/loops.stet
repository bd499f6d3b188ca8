// Comparing two rows as loops, which have no beginning.
import ./pattern { Row, height_on }

part proofs/loops

// The same loop, begun `start` beats later.
pub fn turned(row: Row, start: Size) -> Row {
  require start < row.size

  row[start..] + row[..start]
}

// The first beat of `original` from which it reads as `answer`, if there is one.
pub fn starting_point(answer: Row, original: Row) -> Size? {
  // An answer is accepted wherever in the loop it starts, and nothing else is.
  claim (result is not none)
    == any cut in 0..original.size { answer == original[cut..] + original[..cut] }
  claim if result is some(cut) {
    cut < original.size and answer == original[cut..] + original[..cut]
  }

  // Nobody is applauded for a row that's of another length, or that needs more or fewer objects.
  claim if result is not none {
    answer.size == original.size and answer.sum() == original.sum()
  }

  for start in 0..original.size {
    if answer == turned(original, start) { return start }
  }

  none
}

pub fn is_same_loop(answer: Row, original: Row) -> Bool {
  claim result == any cut in 0..original.size { answer == original[cut..] + original[..cut] }

  starting_point(answer, original) is not none
}

// Looped forever, the answer makes the throws that `original` makes from its beat `start` on.
pub spec fn keeps_step(answer: Row, original: Row, start: Size) -> Bool {
  every beat: Size {
    answer[beat % answer.size] == original[(start + beat) % original.size]
  }
}

pub spec fn makes_throws_of(answer: Row, original: Row) -> Bool {
  any start in 0..original.size { keeps_step(answer, original, start) }
}

// As `starting_point`, but the answer may go round the loop several times, as 1 5 1 5 does 5 1.
pub fn joining_point(answer: Row, original: Row) -> Size? {
  claim (result is not none) == makes_throws_of(answer, original)
  claim if result is some(start) {
    start < original.size and keeps_step(answer, original, start)
  }

  // Between rows of one length, as in an act, it accepts nothing more.
  claim if answer.size == original.size { (result is not none) == is_same_loop(answer, original) }

  // After this many beats, both rows are back where they began.
  beats = answer.size * original.size
  for start in 0..original.size {
    // No earlier start fits, by either way of comparing.
    invariant every earlier in 0..start { not keeps_step(answer, original, earlier) }
    invariant every earlier in 0..start { answer != original[earlier..] + original[..earlier] }

    proof one_turn_keeps_step(answer, original, start)
    if every beat in 0..beats { height_on(answer, beat) == height_on(original, start + beat) } {
      proof a_full_cycle_keeps_step(answer, original, start)
      return start
    }
  }

  none
}

// Whether the row is a shorter loop written out several times, as 4 2 4 2 is.
pub fn repeats_itself(row: Row) -> Bool {
  any start in 1..row.size { turned(row, start) == row }
}

// The number of beats on which the two rows have the same height.
pub fn throws_in_common(first: Row, second: Row) -> Int {
  var count = 0
  for beat, height in first {
    if second.get(beat) == height { count += 1 }
  }

  count
}

// `original`, begun at the point where it's most like `answer`.
pub fn lined_up(original: Row, answer: Row) -> Row {
  turns = List.filled_by(original.size, start => turned(original, start))
  turns.min_by(turn => -throws_in_common(answer, turn)) else panic("a row is never empty")
}

// A row as jugglers write it, such as "5 3 1".
pub fn spelled(row: Row) -> Text { row.map(height => "{height}").join(" ") }
