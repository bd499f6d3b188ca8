part of performance

proof fn patterns_go_well(throws: Row, object_count: Size, beat: Size) {
  claim if is_pattern_for(throws, object_count) { goes_well_before(throws, object_count, beat) }

  if is_pattern_for(throws, object_count) { offerings_match_average(throws, max(beat, max_height)) }
}

// A gap is a beat that needs an offering. Once the highest throw is down, gaps repeat with the
// loop.
proof fn gap_repeats(throws: Row, beat: Size, later: Size) {
  require beat >= max_height and later == beat + throws.size
  claim needs_offering(throws, beat) == needs_offering(throws, later)

  prove every earlier in beat - max_height..=beat {
    height_on(throws, earlier) == height_on(throws, earlier + throws.size)
  } by {
    pattern.rows_loop(throws, earlier + throws.size)
  }

  prove every earlier in later - max_height..=later {
    height_on(throws, earlier) == height_on(throws, earlier - throws.size)
  } by {
    pattern.rows_loop(throws, earlier)
  }
}

spec fn gaps_in_a_turn(throws: Row) -> Int {
  offerings_before(throws, max_height + throws.size) - offerings_before(throws, max_height)
}

proof fn every_turn_has_the_same_gaps(throws: Row, beat: Size, later: Size) {
  require beat >= max_height and later == beat + throws.size
  claim offerings_before(throws, later) == offerings_before(throws, beat) + gaps_in_a_turn(throws)
  decreases beat

  if beat > max_height {
    every_turn_has_the_same_gaps(throws, beat - 1, later - 1)
    gap_repeats(throws, beat - 1, later - 1)
  }
}

proof fn gaps_pile_up(throws: Row, turns: Height, beat: Size) {
  require gaps_in_a_turn(throws) > 0 and beat == max_height + throws.size * turns
  claim offerings_before(throws, beat) >= turns
  decreases turns

  if turns > 0 {
    gaps_pile_up(throws, turns - 1, beat - throws.size)
    every_turn_has_the_same_gaps(throws, beat - throws.size, beat)
  }
}

proof fn gaps_end(throws: Row, beat: Size) {
  require gaps_in_a_turn(throws) <= 0
  claim offerings_before(throws, beat) + Int(needs_offering(throws, beat))
    <= offerings_before(throws, max_height)
  decreases beat

  if beat >= max_height + throws.size {
    gaps_end(throws, beat - throws.size)
    gap_repeats(throws, beat - throws.size, beat)
  }
}

proof fn gaps_are_numbered(throws: Row, first: Size, second: Size) {
  require needs_offering(throws, first) and needs_offering(throws, second)
  claim first == second or offerings_before(throws, first) != offerings_before(throws, second)
}

// If the audience has objects left at its last chance, the row has no later gap for them.
proof fn no_gap_is_missed(
  objects: [Whereabouts],
  throws: Row,
  object_count: Height,
  last_chance: Size,
) {
  require last_chance == max_height + throws.size * object_count
  require objects.size == min(offerings_before(throws, last_chance), object_count)
  require every place, object in objects {
    object is :offered(due)
      and needs_offering(throws, due)
      and offerings_before(throws, due) == place
  }

  claim fills_gaps(objects, throws, 0)
  claim if objects.size < object_count {
    every beat: Size {
      offerings_before(throws, beat) + Int(needs_offering(throws, beat)) <= objects.size
    }
  }

  claim if never_collides(throws) {
    (objects.size == object_count) == (object_count * throws.size <= throws.sum())
  }

  prove every due: Size {
    if needs_offering(throws, due) and offerings_before(throws, due) < objects.size {
      objects[offerings_before(throws, due)] == :offered(due)
    }
  } by {
    if objects[offerings_before(throws, due)] is :offered(other) {
      gaps_are_numbered(throws, due, other)
    }
  }

  if never_collides(throws) { offerings_match_average(throws, last_chance) }
  if gaps_in_a_turn(throws) > 0 {
    gaps_pile_up(throws, object_count, last_chance)
  } else {
    offerings_only_grow(throws, max_height, last_chance)
    prove every beat: Size {
      offerings_before(throws, beat) + Int(needs_offering(throws, beat))
        <= offerings_before(throws, max_height)
    } by {
      gaps_end(throws, beat)
    }
  }
}

proof fn own_throws_arrive_apart(objects: [Whereabouts], throws: Row, next_beat: Size) {
  require every object in objects { follows_row(object, throws, next_beat) }
  require have_their_own_throws(objects)
  claim if never_collides(throws) { arrive_apart(objects) }
}

// After a good start, a beat goes well for the juggler just when it goes well on paper.
proof fn outcome_follows_row(performance: Performance, next: Size) {
  require next == performance.next_beat + 1

  spec throws = performance.throws
  spec objects = performance.objects
  spec beat = performance.next_beat
  claim if goes_well_before(throws, objects.size, next) {
    goes_well_before(throws, objects.size, beat)
  }

  claim if goes_well_before(throws, objects.size, beat) {
    (outcome_of(objects, beat, height_on(throws, beat)) is :rested | :threw(_))
      == goes_well_before(throws, objects.size, next)
  }

  if goes_well_before(throws, objects.size, next) {
    // At most one object reaches a hand, and none does on a rest.
    prove every i, first in objects {
      every j, second in objects {
        i == j or first.arrival() != beat or second.arrival() != beat
      }
    }

    prove every object in objects { height_on(throws, beat) > 0 or object.arrival() != beat }

    // A throw gets its object from the audience, or else from an earlier throw.
    if needs_offering(throws, beat) {
      prove objects[offerings_before(throws, beat)].arrival() == beat
    } else if height_on(throws, beat) > 0 {
      prove any object in objects { object.arrival() == beat }
    }
  }
}

// Two throws that collide would have collided a turn earlier too.
proof fn collisions_come_early(throws: Row, beat: Size, second: Size) {
  require beat >= max_height + throws.size and lands_apart_before(throws, beat)
  claim every first in 0..second {
    first + height_on(throws, first) != second + height_on(throws, second)
  }

  decreases second

  if second >= throws.size {
    collisions_come_early(throws, beat, second - throws.size)
    prove every first in throws.size..second {
      height_on(throws, first) == height_on(throws, first - throws.size)
    }
  }
}
