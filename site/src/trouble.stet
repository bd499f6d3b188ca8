// Finding what goes wrong with a row, by playing it through ahead of time.
import ./pattern { Height, Row, is_pattern_for, max_height }
import ./performance { Outcome, Performance, a_good_start_lasts, goes_well_before }
import ./props { Prop }

pub type Trouble =
  | collision(beat: Size, objects: List<Size>)
  | drop(beat: Size, object: Size)
  | empty_hand(beat: Size)
  | spare(beat: Size, object: Size)

pub fn Trouble.beat(self) -> Size {
  match self {
    :collision(beat, _) | :drop(beat, _) | :empty_hand(beat) | :spare(beat, _) => beat
  }
}

// The first fall, since that's what an audience remembers, or else the first of anything amiss.
pub fn find(throws: Row, object_count: Height) -> Trouble? {
  // Every row gets Wilf into trouble, unless it's a pattern for just that many objects.
  claim (result is none) == is_pattern_for(throws, object_count)

  var performance = Performance(throws, object_count)
  for object, whereabouts in performance.objects {
    if whereabouts is :spare(due) { return :spare(due, object) }
  }

  // This is long enough for every object to come in, and then to visit each beat of the loop.
  beats = max_height + throws.size * (object_count + max_height)
  var first_gap: Trouble? = none
  for beat in 0..beats + 1 {
    invariant if first_gap is none {
      goes_well_before(throws, object_count, beat)
    } else {
      not is_pattern_for(throws, object_count)
    }

    match performance.step() {
      :collided(objects) => return :collision(beat, objects)
      :dropped(object) => return :drop(beat, object)
      :empty_handed => if first_gap is none { first_gap = :empty_hand(beat) }
      :rested | :threw(_) => {}
    }
  }

  proof a_good_start_lasts(throws, object_count, beats + 1)
  first_gap
}

pub fn Trouble.headline(self) -> Text {
  match self {
    :collision(_, _) => "Collision!"
    :drop(_, _) => "Dropped!"
    :empty_hand(_) => "Empty-handed!"
    :spare(_, _) => "Look out, Wilf!"
  }
}

// People count beats from 1.
pub fn Trouble.told(self, offerings: [Prop]) -> Text {
  match self {
    :collision(beat, objects) => {
      names = props.joined(objects.map(object => "the {offerings[object].noun}"))
      "On beat {beat + 1}, {names} come down in the same hand."
    }
    :drop(beat, object) =>
      "On beat {beat + 1} his hand is resting, so he drops the {offerings[object].noun}."
    :empty_hand(beat) => "On beat {beat + 1} he has a throw to make, and nothing to throw."
    :spare(_, object) => "Those throws leave him no hand free for the {offerings[object].noun}."
  }
}
