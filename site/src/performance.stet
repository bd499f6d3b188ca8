// What happens, beat by beat, when someone tries to juggle a row with a given number of objects.
// Both jugglers are played by this code, so neither is favored.
import ./pattern { Height, Row, height_on, is_pattern_for, max_height, never_collides }

part proofs/offerings
part proofs/performance

pub type Whereabouts =
  // The audience tosses it up, to reach a hand on this beat.
  | offered(due: Size)
  // The row has no room for it, but the audience tosses it up anyway.
  | spare(due: Size)
  | thrown(beat: Size, height: Height)
  // It reached a hand on this beat, and wasn't caught.
  | fallen(beat: Size)

// What became of one beat. An object is named by its place in `Performance.objects`.
pub type Outcome =
  | rested
  | threw(height: Height)
  | collided(objects: List<Size>)
  | dropped(object: Size)
  | empty_handed

// The beat on which the object next reaches a hand, if it ever does.
fn Whereabouts.arrival(self) -> Int? {
  match self {
    :offered(due) => due
    :thrown(beat, height) => beat + height
    :spare(_) | :fallen(_) => none
  }
}

pub type Performance {
  pub readonly throws: Row,
  pub readonly objects: List<Whereabouts>,
  pub readonly next_beat: Size = 0,
}
  claim every object in @objects { follows_row(object, @throws, @next_beat) }
  // If the row can be juggled, nothing falls and no two objects reach a hand together.
  claim if never_collides(@throws) {
    every object in @objects { object is not :fallen(_) }
  }
  claim if never_collides(@throws) { arrive_apart(@objects) }
  // No two objects are on the same throw, or are offered for the same beat.
  claim have_their_own_throws(@objects)
  // The audience fills the first gaps, one for each object, and no others.
  claim every object in @objects {
    if object is :offered(due) { offerings_before(@throws, due) < @objects.size }
  }
  claim fills_gaps(@objects, @throws, @next_beat)
  // Until something goes wrong, every throw that's due to be in the air is.
  claim if goes_well_before(@throws, @objects.size, @next_beat) {
    has_every_throw(@objects, @throws, @next_beat)
  }

spec fn follows_row(object: Whereabouts, throws: Row, next_beat: Size) -> Bool {
  match object {
    :offered(due) => needs_offering(throws, due)
    :thrown(beat, height) => beat < next_beat and height > 0 and height == height_on(throws, beat)
    :spare(_) | :fallen(_) => true
  }
}

spec fn arrive_apart(objects: [Whereabouts]) -> Bool {
  every i, first in objects {
    every j, second in objects {
      i == j or first.arrival() is none or first.arrival() != second.arrival()
    }
  }
}

spec fn have_their_own_throws(objects: [Whereabouts]) -> Bool {
  every i, first in objects {
    every j, second in objects { i == j or first.arrival() is none or first != second }
  }
}

spec fn fills_gaps(objects: [Whereabouts], throws: Row, next_beat: Size) -> Bool {
  every due: Size {
    if due >= next_beat
        and needs_offering(throws, due)
        and offerings_before(throws, due) < objects.size {
      objects[offerings_before(throws, due)] == :offered(due)
    }
  }
}

spec fn has_every_throw(objects: [Whereabouts], throws: Row, next_beat: Size) -> Bool {
  every beat in 0..next_beat {
    if beat + height_on(throws, beat) >= next_beat {
      objects.has(:thrown(beat, height_on(throws, beat)))
    }
  }
}

// Whether the beat calls for a throw, and no earlier throw comes down in time for it.
fn needs_offering(throws: Row, beat: Size) -> Bool {
  height_on(throws, beat) > 0
    and every earlier in 0..beat { earlier + height_on(throws, earlier) != beat }
}

// How many objects the audience has to offer, for every throw before this beat to be made.
pub spec fn offerings_before(throws: Row, beat: Size) -> Int {
  claim result >= 0

  if beat == 0 { return 0 }
  offerings_before(throws, beat - 1) + Int(needs_offering(throws, beat - 1))
}

// Before this beat, no two throws have come down together, and none has come down on a rest.
pub spec fn lands_apart_before(throws: Row, beat: Size) -> Bool {
  every second in 0..beat {
    every first in 0..second {
      second + height_on(throws, second) >= beat
        or first + height_on(throws, first) != second + height_on(throws, second)
    }
  }
}

// Before this beat, the row has neither collided nor asked for more objects than there are.
pub spec fn goes_well_before(throws: Row, object_count: Int, beat: Size) -> Bool {
  lands_apart_before(throws, beat) and offerings_before(throws, beat) <= object_count
}

// Once the highest throw is down, a row that can be juggled has taken in as many objects as its
// throws average, and it never wants another.
pub proof fn offerings_match_average(throws: Row, beat: Size) {
  require never_collides(throws) and beat >= max_height
  claim offerings_before(throws, beat) * throws.size == throws.sum()

  offerings_stop(throws, beat)
  flight_adds_up(throws, throws.size)
  same_a_turn_later(throws, max_height, max_height)
  any_turn_has_the_same_sum(throws, max_height)
}

// A row that gets through one turn after the highest throw is down never collides or runs short.
pub proof fn a_good_start_lasts(throws: Row, object_count: Height, beat: Size) {
  require beat >= max_height + throws.size
  claim if goes_well_before(throws, object_count, beat) {
    never_collides(throws) and throws.sum() <= object_count * throws.size
  }

  if goes_well_before(throws, object_count, beat) {
    prove every second: Size {
      every first in 0..second {
        first + height_on(throws, first) != second + height_on(throws, second)
      }
    } by {
      collisions_come_early(throws, beat, second)
    }

    offerings_match_average(throws, beat)
  }
}

// The juggler starts with empty hands, and the audience fills each gap until it runs out of
// objects.
pub fn Performance.new(throws: Row, object_count: Height) -> Performance {
  claim result.throws == throws and result.objects.size == object_count and result.next_beat == 0

  // A row that can be juggled takes in all of the objects, unless there are more than it averages.
  claim if never_collides(throws) {
    (every object in result.objects { object is :offered(_) })
      == (object_count * throws.size <= throws.sum())
  }

  claim every object in result.objects { object is :offered(_) | :spare(_) }

  // Once the highest throw is down, a row has a gap in every turn or else in none.
  last_chance = max_height + throws.size * object_count
  var objects = List<Whereabouts>()
  for beat in 0..last_chance {
    invariant objects.size == min(offerings_before(throws, beat), object_count)

    if objects.size < object_count and needs_offering(throws, beat) { objects.push(:offered(beat)) }
  }

  proof no_gap_is_missed(objects, throws, object_count, last_chance)
  spec offered = objects
  while objects.size < object_count {
    invariant every place, object in objects {
      if place < offered.size { object == offered[place] } else { object is :spare(_) }
    }

    objects.push(:spare(max_height + objects.size))
  }

  prove if offered.size < object_count { objects[offered.size] is :spare(_) }

  Performance { throws: copy throws, objects }
}

// Plays the next beat.
pub fn Performance.step(edit self) -> Outcome {
  claim @objects.size == old @objects.size and @throws == old @throws
  claim if result is :threw(height) { height == height_on(@throws, old @next_beat) }
  claim if never_collides(@throws) { result is not (:collided(_) | :dropped(_)) }
  claim @next_beat == old @next_beat + 1

  // With the objects that a pattern is for, every throw is made and no hand is left wanting.
  claim if is_pattern_for(@throws, @objects.size) {
    result
      == if height_on(@throws, old @next_beat) == 0 {
        :rested
      } else {
        :threw(height_on(@throws, old @next_beat))
      }
  }

  // Any other row comes to grief on the very beat where it first goes wrong.
  claim if goes_well_before(@throws, @objects.size, old @next_beat) {
    (result is :rested | :threw(_)) == goes_well_before(@throws, @objects.size, @next_beat)
  }

  // No mishap is made up: it befalls the objects that reach a hand on this beat, and no others.
  claim every place, object in old @objects {
    object.arrival() == old @next_beat or @objects[place] == object
  }

  // A collision names every object that reaches the hand on this beat, and no others.
  claim if result is :collided(named) {
    every place, object in old @objects { named.has(place) == (object.arrival() == old @next_beat) }
  }

  // It names them once each, and in order.
  claim if result is :collided(named) {
    every i in 1..named.size { named[i - 1] < named[i] }
  }

  claim match result {
    :collided(named) => named.size >= 2
      and every object in named { @objects.get(object) == :fallen(old @next_beat) }
    :dropped(object) =>
      height_on(@throws, old @next_beat) == 0 and @objects.get(object) == :fallen(old @next_beat)
    :empty_handed | :rested => @objects == old @objects
    :threw(height) => @objects.has(:thrown(old @next_beat, height))
  }

  beat = @next_beat
  outcome = outcome_of(@objects, beat, height_on(@throws, beat))
  fate: Whereabouts = if outcome is :threw(height) { :thrown(beat, height) } else { :fallen(beat) }
  spec before = self
  @objects = @objects.map(object => if object.arrival() == beat { fate } else { object })
  @next_beat += 1
  proof own_throws_arrive_apart(@objects, @throws, @next_beat)
  proof outcome_follows_row(before, @next_beat)
  proof patterns_go_well(@throws, @objects.size, beat)
  proof patterns_go_well(@throws, @objects.size, @next_beat)
  outcome
}

fn outcome_of(objects: [Whereabouts], beat: Size, height: Height) -> Outcome {
  arriving = arriving_on(objects, beat)
  match arriving {
    [] => if height == 0 { :rested } else { :empty_handed }
    [object] => if height == 0 { :dropped(object) } else { :threw(height) }
    else => :collided(arriving)
  }
}

// The places of the objects that reach a hand on this beat.
fn arriving_on(objects: [Whereabouts], beat: Size) -> List<Size> {
  claim every place in result { place < objects.size and objects[place].arrival() == beat }
  claim every place, object in objects {
    if object.arrival() == beat { result.has(place) }
  }

  claim every i in 1..result.size { result[i - 1] < result[i] }

  var places = List<Size>()
  for place, object in objects {
    if object.arrival() == beat { places.push(place) }
  }

  places
}
