fn behind_curtain() -> Round {
  var rng = random.new(1)
  var round = Round(:waltz, [], edit rng)
  round.watch()
  round.drop_curtain()
  round
}

fn answer_from(edit round: Round, start: Size) {
  for beat, height in loops.turned(round.pattern.throws, start) { round.set_throw(beat, height) }
  round.submit()
}

test "a right answer wins three roses, wherever it starts" {
  var round = behind_curtain()
  answer_from(edit round, each(0..3))
  expect round.phase == :solved and round.prize == 3
}

test "a second look and a miss each cost a rose, but the last one is safe" {
  var round = behind_curtain()
  round.watch()
  expect round.prize == 2
  for _ in 0..3 {
    round.drop_curtain()
    round.submit()
    expect round.phase == :missed and round.prize == 1
  }
}

test "asking twice costs only once" {
  var looking = behind_curtain(), missing = behind_curtain()
  for _ in 0..2 {
    looking.watch()
    missing.submit()
  }

  expect looking.prize == 2 and missing.prize == 2
}

test "a pattern that has been revealed can't be answered" {
  var round = behind_curtain()
  round.submit()
  round.give_up()
  round.drop_curtain()
  answer_from(edit round, 0)
  expect round.phase == :revealed and round.answer == [3, 3, 3]
}
