// One tour: the town that it has reached, the chances left, and the round that's being played
// there.
import json { Json }
import random { Rng }
import ./loops { is_same_loop, joining_point, makes_throws_of }
import ./pattern { Height, Pattern, Row }
import ./props { Prop }
import ./towns { Town }

pub const most_chances = 3
pub const longest_answer = 7
const first_arcs = 3
const first_town = Town.all[0]

// It's the same for every loop, so that the countdown doesn't give her length away.
pub const beats_in_a_look = 47

pub type Chances = Int where 0 <= it <= most_chances

// Whether she's juggling just now is no part of this. A look is counted as it begins, and only the
// window that took it shows it.
pub type Progress = ready | begun | won | missed

pub type Tour {
  pub readonly town: Town,
  pub readonly chances: Chances,
  // The patterns of the rounds before this one.
  pub readonly earlier: List<Row>,
  pub readonly pattern: Pattern,
  pub readonly offerings: List<Prop>,
  pub readonly answer: Row,
  pub readonly progress: Progress,
}
  claim @town.leg.allows(@pattern) and @offerings.size == @pattern.objects
  claim every seen in @earlier { not is_same_loop(@pattern.throws, seen) }
  claim @answer.size <= longest_answer
  // A right answer is never turned down, and a wrong one is never applauded.
  claim if @progress == :won { joining_point(@answer, @pattern.throws) is not none }
  claim if @progress == :missed { joining_point(@answer, @pattern.throws) is none }
  // Only a miss can take the last chance.
  claim @chances > 0 or @progress == :missed
  // Each earlier round won a town or cost a chance. So no tour, even a damaged one, uses up a leg's
  // loops.
  claim Int(@town) <= @earlier.size <= most_rounds_before(@town, @chances, @progress)
  // A round keeps its pattern until its verdict, and the tour remembers it from then on.
  claim every method {
    if old @has_verdict() and @progress == :ready {
      @earlier == old @earlier + [old @pattern.throws]
    } else {
      identical(@pattern, old @pattern)
        and @offerings == old @offerings
        and @town == old @town
        and @earlier == old @earlier
    }
  }
  // There's no way back to a pattern's free look, and none back from its verdict to the arcs.
  claim every method {
    if old @progress == :begun { @progress != :ready }
  }
  claim every method {
    if old @has_verdict() { @progress == :ready or identical(self, old self) }
  }
  claim every method {
    if old @is_over() { identical(self, old self) }
  }
  // Only a win adds a town or gives a chance back.
  claim every method {
    if old @progress == :begun and @progress == :won {
      @towns_won() == old @towns_won() + 1
    } else {
      @towns_won() == old @towns_won() and @chances <= old @chances
    }
  }

// A saved tour is read only if it keeps the claims above, and its pattern's.
pub Tour is Json { is_saved = true }

spec fn most_rounds_before(town: Town, chances: Chances, progress: Progress) -> Int {
  given_back = (Int(town) + Int(progress == :won)) / 3
  Int(town) + most_chances + given_back - chances - Int(progress == :missed)
}

pub fn Tour.new(edit rng: Rng) -> Tour {
  claim result.town.number() == 1 and result.chances == 3 and result.progress == :ready

  deal(first_town, most_chances, [], first_town.leg.repertoire().compose([], edit rng), edit rng)
}

fn deal(
  town: Town,
  chances: Chances,
  take earlier: List<Row>,
  take pattern: Pattern,
  edit rng: Rng,
) -> Tour {
  proved require chances > 0
  proved require Int(town) <= earlier.size <= most_rounds_before(town, chances, :ready)
  proved require town.leg.repertoire().can_deal(pattern, earlier)
  claim result.answer.size == 3 and every height in result.answer { height == town.leg.objects }

  Tour {
    town,
    chances,
    earlier,
    pattern,
    offerings: props.collect(town.leg.objects, edit rng),
    answer: List.filled(first_arcs, town.leg.objects),
    progress: :ready,
  }
}

pub fn Tour.towns_won(self) -> Int { Int(@town) + Int(@progress == :won) }
pub fn Tour.has_verdict(self) -> Bool { @progress is :won | :missed }
pub fn Tour.is_triumph(self) -> Bool { @towns_won() == Town.all.size }
pub fn Tour.is_over(self) -> Bool { @chances == 0 or @is_triumph() }
pub fn Tour.can_peek(self) -> Bool { @progress == :begun and @chances > 1 }

// The two may still differ in their arcs, and in the chances that peeks have cost.
pub fn Tour.has_same_round_and_progress(self, other: Tour) -> Bool {
  @earlier == other.earlier
    and @pattern == other.pattern
    and @offerings == other.offerings
    and @progress == other.progress
}

// Returns whether the player may watch her.
pub fn Tour.take_look(edit self) -> Bool {
  claim result == (old @progress == :ready or (old @progress == :begun and old @chances > 1))
  claim if result {
    @progress == :begun and @answer == old @answer
  } else {
    identical(self, old self)
  }

  // Every look but a round's first costs a chance.
  claim if result { @chances == old @chances - Int(old @progress != :ready) }

  if @progress == :ready {
    @progress = :begun
  } else if @can_peek() {
    @chances -= 1
  } else {
    return false
  }

  true
}

pub fn Tour.set_answer(edit self, take answer: Row) {
  require answer.size <= longest_answer
  claim @answer == if @progress == :begun { answer } else { old @answer }
  claim @progress == old @progress and @chances == old @chances

  if @progress == :begun { @answer = answer }
}

pub fn Tour.submit(edit self) {
  claim if old @progress == :begun {
    @progress == if makes_throws_of(@answer, @pattern.throws) { :won } else { :missed }
  } else {
    identical(self, old self)
  }

  claim @answer == old @answer
  claim if old @progress == :begun {
    @chances
      == if @progress == :missed {
        old @chances - 1
      } else if @town.number() is 3 | 6 | 9 {
        min(old @chances + 1, 3)
      } else {
        old @chances
      }
  }

  if @progress != :begun { return }
  if joining_point(@answer, @pattern.throws) is none {
    @progress = :missed
    @chances -= 1
  } else {
    @progress = :won
    if @town.gives_chance_back() and @chances < most_chances { @chances += 1 }
  }
}

// The town of the round after this verdict, and the loops that it may not have. If the tour is
// over, that's the first round of a new one.
fn Tour.next_booking(self) -> (Town, List<Row>) {
  if @is_over() { return (first_town, [@pattern.throws]) }
  (Town.all[@towns_won()], @earlier + [@pattern.throws])
}

pub fn Tour.can_deal_next(self, pattern: Pattern) -> Bool {
  (town, barred) = @next_booking()
  town.leg.repertoire().can_deal(pattern, barred)
}

// Deals the next round: in the next town after a win, and in the same one after a miss.
pub fn Tour.play_on(edit self, edit rng: Rng, brought_back: Pattern? = none) {
  require if brought_back is some(pattern) { @can_deal_next(pattern) }
  claim if old @has_verdict() and not old @is_over() and brought_back is some(pattern) {
    @pattern == pattern
  }

  claim if old @has_verdict() and not old @is_over() {
    @progress == :ready and @town.number() == old @towns_won() + 1
  } else {
    identical(self, old self)
  }

  claim @chances == old @chances

  if not @has_verdict() or @is_over() { return }
  (town, earlier) = @next_booking()
  pattern = brought_back else town.leg.repertoire().compose(earlier, edit rng)
  self = deal(town, @chances, earlier, pattern, edit rng)
}

// The tour that follows one that's over.
pub fn Tour.sequel(self, edit rng: Rng, brought_back: Pattern? = none) -> Tour {
  require @is_over()
  require if brought_back is some(pattern) { @can_deal_next(pattern) }
  claim result.town.number() == 1 and result.chances == 3 and result.progress == :ready
  claim if brought_back is some(pattern) { result.pattern == pattern }

  // It never opens with the loop that the last verdict told.
  claim not is_same_loop(result.pattern.throws, @pattern.throws)

  (town, barred) = @next_booking()
  pattern = brought_back else town.leg.repertoire().compose(barred, edit rng)
  deal(town, most_chances, [], pattern, edit rng)
}
