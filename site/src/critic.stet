// What's said about an answer.
import ./bouquet { all_roses }
import ./loops { spelled }
import ./pattern { Row, is_pattern_for }
import ./props { Prop }
import ./trouble

pub data Notice { headline: Text, story: Text }

pub fn review(answer: Row, original: Row, offerings: [Prop]) -> Notice {
  claim (result.headline == "Bravo!") == loops.makes_throws_of(answer, original)
  claim if answer.size == original.size {
    (result.headline == "Bravo!") == loops.is_same_loop(answer, original)
  }

  // A wrong answer is called a fine trick just when Wilf can keep it up.
  claim (result.headline == "A fine trick, but not hers")
    == (is_pattern_for(answer, offerings.size) and not loops.makes_throws_of(answer, original))

  if loops.joining_point(answer, original) is some(start) {
    story = if start == 0 {
      "She threw {spelled(original)}, just as you called it."
    } else {
      "She threw {spelled(original)}. You started at her throw {start + 1}, and it’s the same loop."
    }

    return Notice { headline: "Bravo!", story }
  }

  grief = trouble.find(answer, offerings.size) else return Notice {
    headline: "A fine trick, but not hers",
    story: "Wilf keeps everything up, in a different pattern.",
  }

  Notice { headline: grief.headline(), story: grief.told(offerings) }
}

pub fn closeness(answer: Row, original: Row) -> Text {
  right = loops.throws_in_common(answer, loops.lined_up(original, answer))
  "Throws that fit her loop: {right} of {answer.size}."
}

pub fn review_evening(roses: Int) -> Notice {
  if roses == all_roses {
    Notice {
      headline: "Not One Turnip Harmed",
      story: "Our critic could not tell the understudy from the star. Madame Parabola is said to be reading her contract.",
    }
  } else if roses * 3 >= all_roses * 2 {
    Notice {
      headline: "Understudy a Sensation",
      story: "Wilf credits a sharp-eyed friend in the wings. Most of the audience got most of their things back.",
    }
  } else if roses * 3 >= all_roses {
    Notice {
      headline: "Promise, and Some Breakage",
      story: "There were moments of real juggling last night. The owner of a teapot is asked to call at the box office.",
    }
  } else {
    Notice {
      headline: "Much Still Up in the Air",
      story: "Few roses reached the stage, though plenty else did. The management says that every act may be tried again.",
    }
  }
}
