// Juggling patterns. A juggler makes one throw on each beat, and its height is the number of beats
// that pass before the same object is thrown again. A row of heights repeats forever.
import json { Json }
import random { Rng }

part proofs/pattern

pub const max_height = 7

// A height of 0 is a rest, on which the hand has to be empty.
pub type Height = Int where 0 <= it <= max_height

// One turn of a loop. It may well be impossible to juggle, as a player's answer often is.
pub type Row = List<Height> where it.size >= 1

pub fn height_on(row: Row, beat: Size) -> Height { row[beat % row.size] }

// The claims all read a row through `height_on`, so this says what it gives: the row, over and
// over.
pub proof fn rows_loop(row: Row, beat: Size) {
  claim height_on(row, beat)
    == if beat < row.size { row[beat] } else { height_on(row, beat - row.size) }
}

// However long the row is repeated, no two throws land on the same beat. A rest counts as landing
// on its own beat, so nothing lands on a rest either.
pub spec fn never_collides(row: Row) -> Bool {
  every first: Size {
    every second: Size {
      first == second or first + height_on(row, first) != second + height_on(row, second)
    }
  }
}

// The two rules of a pattern for that many objects.
pub spec fn is_pattern_for(row: Row, objects: Int) -> Bool {
  never_collides(row) and row.sum() == objects * row.size
}

// The objects that are in the air as one turn of the loop ends. A throw that stays up past the ends
// of several turns has that many objects aloft at once, one from each turn.
pub spec fn objects_aloft(row: Row) -> Int {
  range_list(0, row.size).sum(beat => (beat + row[beat]) / row.size)
}

// The same count as code, so that a saved pattern can be tested against it as it's read.
fn count_aloft(row: Row) -> Int {
  claim result == objects_aloft(row)

  var count = 0
  for beat, height in row {
    invariant 0 <= count <= max_height * beat

    count += (beat + height) / row.size
  }

  count
}

pub spec fn stays_within(row: Row, lowest: Height, highest: Height) -> Bool {
  every height in row { lowest <= height <= highest }
}

// The beat of the loop on which a throw comes down.
fn landing(row: Row, beat: Size) -> Size {
  require beat < row.size

  (beat + row[beat]) % row.size
}

spec fn has_distinct_landings(row: Row) -> Bool {
  every first in 0..row.size {
    every second in 0..row.size {
      first == second or landing(row, first) != landing(row, second)
    }
  }
}

// A row that can be juggled. Only this file can make one.
pub type Pattern { pub readonly throws: Row, pub readonly objects: Height }
  claim has_distinct_landings(@throws)
  claim @objects == count_aloft(@throws)
  claim @objects == objects_aloft(@throws)
  // The throws average exactly the number of objects.
  claim @throws.sum() == @objects * @throws.size

pub Pattern is Json

// The pattern in which every throw is the same.
pub fn Pattern.plain(objects: Height, beats: Size) -> Pattern {
  require beats >= 1
  claim result.objects == objects and result.throws.size == beats

  throws = List.filled(beats, objects)
  proof level_throws_aloft(objects, beats)
  Pattern { throws, objects }
}

// Has the throw on `beat` trade landings with the one that's `gap` beats later. The same beats are
// landed on as before, and one throw gains the height that the other loses, so the result is still
// a pattern. It does nothing if either height would leave `lowest..=highest`.
pub fn Pattern.trade_landings(edit self, beat: Size, gap: Size, lowest: Height, highest: Height) {
  require beat < @throws.size and 0 < gap < @throws.size
  claim @objects == old @objects and @throws.size == old @throws.size
  claim if stays_within(old @throws, lowest, highest) { stays_within(@throws, lowest, highest) }

  other = (beat + gap) % @throws.size
  longer = @throws[other] + gap
  shorter = @throws[beat] - gap
  if shorter < lowest or longer > highest { return }
  spec before = @throws
  @throws[beat] = longer
  @throws[other] = shorter
  proof trade_keeps_rules(before, @throws, beat, gap, other)
}

// The same pattern, begun `start` beats later.
pub fn Pattern.turned(self, start: Size) -> Pattern {
  require start < @throws.size
  claim result.throws == @throws[start..] + @throws[..start] and result.objects == @objects

  proof turning_keeps_rules(@throws, start)
  Pattern { throws: @throws[start..] + @throws[..start], objects: @objects }
}

const trades_in_a_shuffle = 60

pub fn Pattern.shuffle(edit self, lowest: Height, highest: Height, edit rng: Rng) {
  claim @objects == old @objects and @throws.size == old @throws.size
  claim if stays_within(old @throws, lowest, highest) { stays_within(@throws, lowest, highest) }

  for _ in 0..trades_in_a_shuffle {
    beat = rng.below(@throws.size)
    gap = 1 + rng.below(@throws.size - 1)
    @trade_landings(beat, gap, lowest, highest)
  }
}

// Landing apart within one turn of the loop is enough to land apart forever.
pub proof fn patterns_never_collide(pattern: Pattern) {
  claim never_collides(pattern.throws)
  claim is_pattern_for(pattern.throws, pattern.objects)
}
