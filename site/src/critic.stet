// What's said about an answer.
import ./loops { spelled }
import ./pattern { Row }
import ./props { Prop }
import ./trouble

pub data Notice { headline: Text, story: Text }

pub fn review(answer: Row, original: Row, offerings: [Prop]) -> Notice {
  if loops.starting_point(answer, original) is some(start) {
    story = if start == 0 {
      "She threw {spelled(original)}, just as you called it."
    } else {
      "She threw {spelled(original)}. You started at her throw {start + 1}, and it’s the same loop."
    }

    return Notice { headline: "Bravo!", story }
  }

  grief = trouble.find(answer, offerings.size) else return Notice {
    headline: "A fine trick, but not hers",
    story: "Wilf keeps everything up, in a different pattern.",
  }

  Notice { headline: grief.headline(), story: grief.told(offerings) }
}

pub fn closeness(answer: Row, original: Row) -> Text {
  right = loops.throws_in_common(answer, loops.lined_up(original, answer))
  "Throws that fit her loop: {right} of {answer.size}."
}

const offered: List<Prop> = [:shoe, :turnip, :teapot]

test "every kind of answer gets its own headline" {
  answers: List<Row> = [[5, 3, 1], [4, 4, 1], [5, 1, 3], [3, 4, 0], [5, 3, 4], [2, 3, 1]]
  expect answers.map(answer => review(answer, [5, 3, 1], offered).headline) == [
    "Bravo!",
    "A fine trick, but not hers",
    "Collision!",
    "Dropped!",
    "Empty-handed!",
    "Look out, Wilf!",
  ]
}

test "a right answer is told where it started" {
  expect review([5, 3, 1], [5, 3, 1], offered).story == "She threw 5 3 1, just as you called it."
  expect review([1, 5, 3], [5, 3, 1], offered).story
    == "She threw 5 3 1. You started at her throw 3, and it’s the same loop."
}

expect closeness([1, 5, 4], [5, 3, 1]) == "Throws that fit her loop: 2 of 3."
