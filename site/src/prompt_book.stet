// The loops that a player was told, which wait to be brought back.
import random { Rng }
import ./loops { is_same_loop }
import ./pattern { Pattern }

// The oldest comes first.
pub type PromptBook { pub readonly patterns: List<Pattern> = [] }
  // No loop is listed twice, even from two starting points.
  claim every later in 0..@patterns.size {
    every earlier in 0..later {
      not is_same_loop(@patterns[later].throws, @patterns[earlier].throws)
    }
  }

pub fn PromptBook.new() -> PromptBook {
  claim result.patterns.is_empty()

  PromptBook {}
}

// Lists a loop from a throw that's picked at random, which is where she'll start it next time.
pub fn PromptBook.note(edit self, told: Pattern, edit rng: Rng) {
  turned = told.turned(rng.below(told.throws.size))
  if not @patterns.any(listed => is_same_loop(turned.throws, listed.throws)) {
    @patterns.push(turned)
  }
}

// Takes out the oldest loop that can be dealt.
pub fn PromptBook.bring_back(edit self, can_deal: fn(Pattern) -> Bool) -> Pattern? {
  @patterns.remove(try @patterns.find_where(can_deal))
}
