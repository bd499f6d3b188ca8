// A performance with a clock, so that it can be drawn between its beats.
import ./loops
import ./pattern { Height, Pattern, Row, height_on, is_pattern_for, max_height, never_collides }
import ./performance { Outcome, Performance, offerings_match_average }
import ./trouble { Trouble }

// The beats before the first throw, in which the curtain rises and the audience takes aim.
const lead_in = 3.0
const beats_of_embarrassment = 10

pub type Performer {
  pub readonly performance: Performance,
  pub readonly trouble: Trouble?,
  // In beats since the first one.
  pub readonly time: F64 = -lead_in,
  pub readonly latest: Outcome? = none,
  // The place on the performer's placard of the first throw.
  pub readonly first_place: Size = 0,
}
  claim (@trouble is none) == is_pattern_for(@performance.throws, @performance.objects.size)
  // Starting over changes neither the row nor the number of objects.
  claim every method {
    @performance.throws == old @performance.throws
      and @performance.objects.size == old @performance.objects.size
  }

pub fn Performer.new(throws: Row, object_count: Height) -> Performer {
  claim result.performance.throws == throws and result.performance.objects.size == object_count

  Performer {
    performance: Performance(throws, object_count),
    trouble: trouble.find(throws, object_count),
  }
}

// She warms up with level throws, which give nothing away, and is already under way.
pub fn warming_up(objects: Height) -> Performer {
  claim result.performance.objects.size == objects and result.trouble is none

  var performer = Performer([objects], objects)
  _ = performer.advance(10.0)
  performer
}

// Madame at a verdict. If the answer is right, she starts from the throw that Wilf starts from.
pub fn beside(answer: Row, pattern: Pattern) -> Performer {
  claim loops.is_same_loop(result.performance.throws, pattern.throws)
  claim result.performance.objects.size == pattern.objects
  claim if loops.makes_throws_of(answer, pattern.throws) {
    every beat: Size {
      height_on(result.performance.throws, beat) == height_on(answer, beat)
    }
  } else {
    result.performance.throws == pattern.throws
  }

  start = loops.joining_point(answer, pattern.throws) else 0
  Performer {
    ..Performer(loops.turned(pattern.throws, start), pattern.objects),
    first_place: start,
  }
}

// Wilf at rehearsal.
pub fn attempting(throws: Row) -> Performer {
  claim result.performance.throws == throws

  // He's given as many objects as the throws average, rounded up.
  claim 0 <= result.performance.objects.size * throws.size - throws.sum() < throws.size

  // So he never fails at a row that can be juggled, and always does at one that can't.
  claim (result.trouble is none) == never_collides(throws)

  prove if never_collides(throws) {
    throws.sum().ceil_div(throws.size) * throws.size == throws.sum()
  } by {
    offerings_match_average(throws, max_height)
  }

  var performer = Performer(throws, throws.sum().ceil_div(throws.size))

  // There's no curtain to wait for.
  _ = performer.advance(1.0)
  performer
}

// Lets time pass, and returns what happened in it. A while after coming to grief, the performer
// starts over, so that the player can see it again.
pub fn Performer.advance(edit self, beats: F64) -> List<Outcome> {
  @time += beats
  if @trouble is some(grief) and @time >= F64(grief.beat() + beats_of_embarrassment) {
    @performance = Performance(@performance.throws, @performance.objects.size)
    @time = @time.floor_mod(1.0) - lead_in
    @latest = none
  }

  var outcomes = List<Outcome>()
  while F64(@performance.next_beat) <= @time {
    outcome = @performance.step()
    @latest = outcome
    outcomes.push(outcome)
  }

  outcomes
}

// The place in the row of the throw that's being made.
pub fn Performer.place(self) -> Int? {
  if @performance.next_beat == 0 { return none }
  (@performance.next_beat - 1) % @performance.throws.size
}

test "each beat is played once, however the frames fall" {
  var performer = Performer([5, 3, 1], 3)
  expect performer.advance(2.5) == [] and performer.place() is none
  expect performer.advance(0.5) == [:threw(5)]
  expect performer.advance(2.5) == [:threw(3), :threw(1)] and performer.place() == 2
}

test "only a performer in trouble starts over" {
  var steady = Performer([3], 3), clumsy = Performer([4, 3, 2], 3)
  _ = steady.advance(17.0)
  _ = clumsy.advance(17.0)
  expect steady.time == 14.0 and clumsy.time == -3.0
}
