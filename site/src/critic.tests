const offered: List<Prop> = [:shoe, :turnip, :teapot]

test "every kind of answer gets its own headline" {
  answers: List<Row> = [[5, 3, 1], [4, 4, 1], [5, 1, 3], [3, 4, 0], [5, 3, 4], [2, 3, 1]]
  expect answers.map(answer => review(answer, [5, 3, 1], offered).headline) == [
    "Bravo!",
    "A fine trick, but not hers",
    "Collision!",
    "Dropped!",
    "Empty-handed!",
    "Look out, Wilf!",
  ]
}

test "a right answer is told where it started" {
  expect review([5, 3, 1], [5, 3, 1], offered).story == "She threw 5 3 1, just as you called it."
  expect review([1, 5, 3], [5, 3, 1], offered).story
    == "She threw 5 3 1. You started at her throw 3, and it’s the same loop."
}

test "her loop written several whole times is right, and part of another time isn't" {
  answers: List<Row> = [[1, 5], [5, 1, 5, 1], [1, 5, 1, 5, 1, 5], [3], [4, 2]]
  expect answers.map(answer => review(answer, [5, 1], offered).headline)
    == ["Bravo!", "Bravo!", "Bravo!", "A fine trick, but not hers", "A fine trick, but not hers"]
  expect review([5, 1, 5], [5, 1], offered) == Notice {
    headline: "Collision!",
    story: "On beat 9, the turnip and the teapot come down in the same hand.",
  }
}

test "a collision names its objects in the order in which they were offered" {
  expect review([4, 3, 2], [4, 2, 3], [:turnip, :clock, :cactus]) == Notice {
    headline: "Collision!",
    story: "On beat 5, the turnip, the alarm clock and the cactus come down in the same hand.",
  }
}

expect closeness([1, 5, 4], [5, 3, 1]) == "Throws that fit her loop: 2 of 3."

test "only a perfect evening gets the best review" {
  expect review_evening(24).headline == "Not One Turnip Harmed"
  expect review_evening(each(0..24)) != review_evening(24)
}

test "the review gets better at a third of the roses, and again at two thirds" {
  expect [7, 8, 15, 16].map(roses => review_evening(roses).headline) == [
    "Much Still Up in the Air",
    "Promise, and Some Breakage",
    "Promise, and Some Breakage",
    "Understudy a Sensation",
  ]
}
