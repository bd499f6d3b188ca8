// The loops that have been told in this window. They're never saved.
import random
import ./pattern { Pattern }
import ./prompt_book { PromptBook }

var book = PromptBook()

pub fn note(told: Pattern) {
  var rng = random.new(Random.below(1 << 48))
  @book.note(told, edit rng)
}

pub fn bring_back(can_deal: fn(Pattern) -> Bool) -> Pattern? { @book.bring_back(can_deal) }
