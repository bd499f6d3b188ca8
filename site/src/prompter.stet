// The loops that have been told in this window. They're never saved.
import ./luck { fresh_rng }
import ./pattern { Pattern }
import ./prompt_book { PromptBook }

var book = PromptBook()

pub fn note(told: Pattern) {
  var rng = fresh_rng()
  @book.note(told, edit rng)
}

pub fn bring_back(can_deal: fn(Pattern) -> Bool) -> Pattern? { @book.bring_back(can_deal) }
