// The evening's program, and how each act's pattern is made up.
import random { Rng }
import ./loops
import ./pattern { Height, Pattern, Row, max_height, stays_within }

// How much help the juggler gives while she performs.
pub table Help | promise: Str {
  called       | "She calls out each throw."
  traced       | "She keeps quiet, but each throw leaves a colored trail."
  bare         | "No calls and no trails. Watch which line each throw reaches."
}

pub type LoopLength = Int where 2 <= it <= 5

pub table Act | numeral: Str | title: Str | objects: Height | beats: LoopLength | lowest: Height
    | highest: Height | help: Help {
  opener    | "I"    | "The Curtain-Raiser"      | 3 | 2 | 1 | 5 | :called
  waltz     | "II"   | "The Greengrocer’s Waltz" | 3 | 3 | 1 | 5 | :called
  mime      | "III"  | "Not a Word"              | 3 | 3 | 1 | 6 | :traced
  four_step | "IV"   | "The Four-Step"           | 3 | 4 | 0 | 6 | :traced
  handful   | "V"    | "A Proper Handful"        | 4 | 4 | 1 | 7 | :traced
  no_net    | "VI"   | "Without a Net"           | 3 | 3 | 0 | 7 | :bare
  jumble    | "VII"  | "The Jumble Sale"         | 4 | 5 | 0 | 7 | :traced
  finale    | "VIII" | "The Grand Finale"        | 5 | 4 | 1 | 7 | :bare
}

// She calls out her throws only at first, and gives no help in two acts, of which one is the
// finale.
claim every act: Act { (act.help == :called) == (Int(act) < 2) }
claim every act: Act { (act.help == :bare) == (act is :no_net | :finale) }

pub fn Act.next(self) -> Act? { Act.all.get(Int(self) + 1) }

pub fn Act.beats_on_stage(self) -> Int {
  // She has time to take in the offerings, and then to go round the loop at least five times.
  claim (result - max_height) / @beats >= 5

  12 + 5 * @beats
}

// Whether the act could have made up this pattern.
pub fn Act.can_deal(self, pattern: Pattern, just_seen: Row?) -> Bool {
  pattern.objects == @objects
    and pattern.throws.size == @beats
    and pattern.throws.all(height => @lowest <= height <= @highest)
    and not loops.repeats_itself(pattern.throws)
    and not (just_seen is some(seen) and loops.is_same_loop(pattern.throws, seen))
}

pub const max_shuffles = 200

// Makes up a pattern for the act. It keeps shuffling to avoid one that's a shorter loop in
// disguise, or that's the one which the player has just seen.
pub fn Act.compose(self, just_seen: Row?, edit rng: Rng) -> Pattern {
  claim result.throws.sum() == @objects * result.throws.size
  claim result.objects == @objects and result.throws.size == @beats
  claim stays_within(result.throws, @lowest, @highest)
  claim not loops.repeats_itself(result.throws)
  claim @can_deal(result, just_seen)
  claim if just_seen is some(seen) { not loops.is_same_loop(result.throws, seen) }

  var composed = Pattern.plain(@objects, @beats)
  for _ in 0..max_shuffles {
    invariant stays_within(composed.throws, @lowest, @highest)

    composed.shuffle(@lowest, @highest, edit rng)
    is_stale = just_seen is some(seen) and loops.is_same_loop(composed.throws, seen)
    if not is_stale and not loops.repeats_itself(composed.throws) { return composed }
  }

  panic("every act has at least two loops, and a shuffle soon finds a fresh one")
}
