// The loops that a player was told, which wait to be brought back.
import random { Rng }
import ./loops { is_same_loop }
import ./pattern { Pattern }

// The oldest comes first.
pub type PromptBook { pub readonly patterns: List<Pattern> = [] }
  // No loop is listed twice, even from two starting points.
  claim every first in 0..@patterns.size {
    every second in 0..@patterns.size {
      first == second or not is_same_loop(@patterns[first].throws, @patterns[second].throws)
    }
  }

pub fn PromptBook.new() -> PromptBook {
  claim result.patterns.is_empty()

  PromptBook {}
}

// Lists a loop from a throw that's picked at random, which is where she'll start it next time.
pub fn PromptBook.note(edit self, told: Pattern, edit rng: Rng) {
  // A loop that's already listed keeps its place, and any other goes last.
  claim if any listed in old @patterns { is_same_loop(told.throws, listed.throws) } {
    @patterns == old @patterns
  } else {
    @patterns.last() is some(newest)
      and @patterns == old @patterns + [newest]
      and is_same_loop(newest.throws, told.throws)
      and newest.objects == told.objects
  }

  turned = told.turned(rng.below(told.throws.size))
  if @patterns.any(listed => is_same_loop(told.throws, listed.throws)) { return }
  proof loops.same_loop_goes_both_ways(turned.throws, told.throws)
  prove every listed in @patterns {
    not is_same_loop(turned.throws, listed.throws)
      and not is_same_loop(listed.throws, turned.throws)
  } by {
    loops.same_loop_carries_over(told.throws, turned.throws, listed.throws)
  }

  @patterns.push(turned)
}

// Takes out the oldest loop that can be dealt.
pub fn PromptBook.bring_back(edit self, can_deal: fn(Pattern) -> Bool) -> Pattern? {
  spec before = old @patterns
  claim if result is some(brought) {
    any at in 0..before.size {
      brought == before[at]
        and can_deal(brought)
        and (every older in 0..at { not can_deal(before[older]) })
        and @patterns == before[..at] + before[at + 1..]
    }
  } else {
    @patterns == before and every listed in before { not can_deal(listed) }
  }

  // Until it's told again, it can't come back a second time, from any starting point.
  claim if result is some(brought) {
    every listed in @patterns { not is_same_loop(listed.throws, brought.throws) }
  }

  @patterns.remove(try @patterns.find_where(can_deal))
}
