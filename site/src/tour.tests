import ./rows { pattern_of }

type Move = look | win | miss | play_on

fn play(edit tour: Tour, move: Move, edit rng: Rng) {
  match move {
    :look => _ = tour.take_look()
    :play_on => tour.play_on(edit rng)
    :win | :miss => {
      tour.set_answer(if move == :win { loops.turned(tour.pattern.throws, 1) } else { [3] })
      tour.submit()
    }
  }
}

// Plays a round for each letter: w wins, m misses, and p peeks and wins. Gives the chances after
// each.
fn chances_after(rounds: Str) -> (Text, Tour) {
  var rng = random.new(1)
  var tour = Tour(edit rng), left = ""
  for round in rounds.chars {
    for move in [Move.play_on, Move.look] { play(edit tour, move, edit rng) }
    if round == 'p' { play(edit tour, :look, edit rng) }
    play(edit tour, if round == 'm' { :miss } else { :win }, edit rng)
    left.add("{tour.chances}")
  }

  (left, tour)
}

test "a peek or a miss costs a chance, and towns 3, 6 and 9 give one back, up to three" {
  (rounds, expected, towns_won, is_over) = each(
    ("wwwwwwwwwwww", "333333333333", 12, true),
    ("pwwpwwpwwpww", "223223223222", 12, true),
    ("mmwwwwww", "21112223", 6, false),
    ("wpmm", "3210", 2, true),
    ("mmm", "210", 0, true),
  )
  (left, tour) = chances_after(rounds)
  expect left == expected and tour.towns_won() == towns_won and tour.is_over() == is_over
}

test "the last chance buys no peek, but a new round's first look is still free" {
  var rng = random.new(2), tour = chances_after("mm").1
  tour.play_on(edit rng)
  looks = [tour.take_look(), tour.take_look()]
  expect looks == [true, false] and tour.chances == 1
}

test "a verdict stands, and so does a tour that's over" {
  rounds = each("w", "m", "mmm", "wwwwwwwwwwww")
  judged = chances_after(rounds).1
  var rng = random.new(2), tour = copy judged
  for move in [Move.look, Move.win, Move.miss] { play(edit tour, move, edit rng) }
  if judged.is_over() { tour.play_on(edit rng) }
  expect tour == judged
}

test "the longest tour deals no loop twice" {
  tour = chances_after("mmwwwmwwwmwwwmwww").1
  dealt = tour.earlier + [tour.pattern.throws]
  expect dealt.size == 17 and tour.towns_won() == 12
  expect dealt.all(throws => dealt.count(other => is_same_loop(throws, other)) == 1)
}

test "the next round can have a loop that suits its own town, whatever suited the last" {
  (rounds, suited) = each(
    ("ww", [true, false, false]),
    ("wwm", [true, false, false]),
    ("www", [true, true, false]),
    ("wwwwww", [false, false, true]),
    ("wwwwwwmmm", [true, false, false]),
    ("wwwwwwwwwwww", [true, false, false]),
  )
  tour = chances_after(rounds).1
  dealt = if tour.is_over() { List<Row>() } else { tour.earlier + [tour.pattern.throws] }
  threes: List<List<Int>> = [[4, 2, 3], [4, 4, 1], [5, 2, 2], [5, 3, 1], [6, 1, 2]]
  fresh = threes.first_where(throws => not dealt.any(seen => seen.sorted() == throws.sorted()))
    else panic("at most three have been dealt")
  loops: List<List<Int>> = [fresh, [5, 0, 4], [6, 4, 5, 1, 4]]
  expect loops.map(throws => tour.can_deal_next(pattern_of(throws))) == suited
}

test "a new tour never opens with the last verdict's loop, though it may with an earlier one" (
  seed: u32,
) {
  var rng = random.new(seed)
  lost = chances_after("mmm").1
  expect not is_same_loop(lost.sequel(edit rng).pattern.throws, lost.pattern.throws)
  expect not lost.can_deal_next(lost.pattern.turned(1))
  expect lost.earlier.all(
    throws => lost.can_deal_next(pattern_of(throws.map(height => Int(height))))
  )
}
