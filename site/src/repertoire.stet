// The patterns that an act or a town may deal, and how one of them is made up.
import random { Rng }
import ./loops { is_same_loop, repeats_itself }
import ./pattern { Height, Pattern, Row, stays_within }

// A shuffle starts from level throws, so those must be in range, and it needs two throws to trade.
pub data Repertoire {
  objects: Height,
  shortest: Size,
  longest: Size,
  lowest: Height,
  highest: Height,
} where lowest <= objects <= highest and 2 <= shortest <= longest

// Whether the pattern could have been made up. A barred loop is barred from every starting point.
pub fn Repertoire.can_deal(self, pattern: Pattern, barred: [Row]) -> Bool {
  pattern.objects == @objects
    and @shortest <= pattern.throws.size <= @longest
    and pattern.throws.all(height => @lowest <= height <= @highest)
    and not repeats_itself(pattern.throws)
    and not barred.any(seen => is_same_loop(pattern.throws, seen))
}

const max_shuffles = 200

// Makes up a pattern that can be dealt. Each shuffle draws its length afresh, since a tour can use
// up all the loops of one length.
pub fn Repertoire.compose(self, barred: [Row], edit rng: Rng) -> Pattern {
  claim @can_deal(result, barred)
  claim result.throws.sum() == @objects * result.throws.size
  claim result.objects == @objects and @shortest <= result.throws.size <= @longest
  claim stays_within(result.throws, @lowest, @highest)
  claim not repeats_itself(result.throws)
  claim every seen in barred { not is_same_loop(result.throws, seen) }

  for _ in 0..max_shuffles {
    var composed = Pattern.plain(@objects, @shortest + rng.below(@longest - @shortest + 1))
    composed.shuffle(@lowest, @highest, edit rng)
    is_barred = barred.any(seen => is_same_loop(composed.throws, seen))
    if not is_barred and not repeats_itself(composed.throws) { return composed }
  }

  panic("no act or tour bars all of its loops, and a shuffle soon finds a fresh one")
}
