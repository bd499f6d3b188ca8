type Move = look | win | miss | play_on

fn play(edit tour: Tour, move: Move, edit rng: Rng) {
  match move {
    :look => _ = tour.take_look()
    :play_on => tour.play_on(edit rng)
    :win | :miss => {
      tour.set_answer(if move == :win { loops.turned(tour.pattern.throws, 1) } else { [3] })
      tour.submit()
    }
  }
}

// Plays a round for each letter: w wins, m misses, and p peeks and wins. Gives the chances after
// each.
fn chances_after(rounds: Str) -> (Text, Tour) {
  var rng = random.new(1)
  var tour = Tour(edit rng), left = ""
  for round in rounds.chars {
    for move in [Move.play_on, Move.look] { play(edit tour, move, edit rng) }
    if round == 'p' { play(edit tour, :look, edit rng) }
    play(edit tour, if round == 'm' { :miss } else { :win }, edit rng)
    left.add("{tour.chances}")
  }

  (left, tour)
}

test "a peek or a miss costs a chance, and towns 3, 6 and 9 give one back, up to three" {
  (rounds, expected, towns_won, is_over) = each(
    ("wwwwwwwwwwww", "333333333333", 12, true),
    ("pwwpwwpwwpww", "223223223222", 12, true),
    ("mmwwwwww", "21112223", 6, false),
    ("wpmm", "3210", 2, true),
    ("mmm", "210", 0, true),
  )
  (left, tour) = chances_after(rounds)
  expect left == expected and tour.towns_won() == towns_won and tour.is_over() == is_over
}

test "the last chance buys no peek, but a new round's first look is still free" {
  var rng = random.new(2), tour = chances_after("mm").1
  tour.play_on(edit rng)
  looks = [tour.take_look(), tour.take_look()]
  expect looks == [true, false] and tour.chances == 1
}

test "a verdict stands, and so does a tour that's over" {
  rounds = each("w", "m", "mmm", "wwwwwwwwwwww")
  judged = chances_after(rounds).1
  var rng = random.new(2), tour = copy judged
  for move in [Move.look, Move.win, Move.miss] { play(edit tour, move, edit rng) }
  if judged.is_over() { tour.play_on(edit rng) }
  expect tour == judged
}

test "the longest tour deals no loop twice" {
  tour = chances_after("mmwwwmwwwmwwwmwww").1
  dealt = tour.earlier + [tour.pattern.throws]
  expect dealt.size == 17 and tour.towns_won() == 12
  expect dealt.all(throws => dealt.count(other => is_same_loop(throws, other)) == 1)
}
