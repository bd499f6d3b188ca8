import ./loops { spelled }
import ./rows { name_of, pattern_of }

// The last two have the same heights, in another order.
const tricks: List<List<Int>> = [[5, 1], [4, 4, 1], [5, 3, 1], [6, 4, 5, 1, 4], [6, 4, 1, 4, 5]]

type Trick = Int where 0 <= it < 5
type Step = tell(trick: Trick, start: u8) | ask(longest: Trick)

test "the book agrees with a plain list of names" (steps: List<Step>, seed: u32) {
  var rng = random.new(seed), book = PromptBook(), model = List<Text>()
  for step in steps {
    match step {
      :tell(trick, start) => {
        throws = tricks[trick]
        book.note(pattern_of(throws).turned(start % throws.size), edit rng)
        if not model.has(name_of(throws)) { model.push(name_of(throws)) }
      }
      :ask(longest) => {
        oldest = model.first_where(name => name.words().list().size <= longest + 1)
        brought = book.bring_back(listed => listed.throws.size <= longest + 1)
        expect brought.map(found => name_of(found.throws)) == oldest
        model.retain(name => name != oldest)
      }
    }

    expect book.patterns.map(listed => name_of(listed.throws)) == model
  }
}

test "a loop comes back from any of its throws" {
  var rng = random.new(1), book = PromptBook(), starts = Set<Text>()
  for _ in 0..40 {
    book.note(pattern_of([5, 3, 1]), edit rng)
    starts.add(spelled(book.bring_back(_ => true)?.throws else panic("it's listed")))
  }

  expect starts == Set.of(["5 3 1", "3 1 5", "1 5 3"])
}
