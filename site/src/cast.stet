// Who is on stage in an act or a town, and what they're juggling.
import ./pattern { Height, Pattern, Row }
import ./performance { Outcome }
import ./performer { Performer, beside, warming_up }

pub type Cast {
  pub readonly madame: Performer,
  pub readonly wilf: Performer? = none,
  // In beats. Only a look has one, and the others go on until the player moves on.
  time_limit: Int? = none,
}

pub fn Cast.for_warm_up(objects: Height) -> Cast { Cast { madame: warming_up(objects) } }

pub fn Cast.for_look(pattern: Pattern, beats: Int) -> Cast {
  Cast { madame: Performer(pattern.throws, pattern.objects), time_limit: beats }
}

pub fn Cast.for_verdict(answer: Row, pattern: Pattern) -> Cast {
  Cast { madame: beside(answer, pattern), wilf: Performer(answer, pattern.objects) }
}

// How much of a look has gone, from 0 to 1.
pub fn Cast.time_used(self) -> F64 {
  limit = @time_limit else return 0.0
  max(@madame.time, 0.0) / F64(limit)
}

pub fn Cast.is_out_of_time(self) -> Bool { @time_used() >= 1.0 }

// Returns what became of Wilf's beats if he's on stage, and otherwise of hers.
pub fn Cast.advance(edit self, beats: F64) -> List<Outcome> {
  hers = @madame.advance(beats)
  if edit @wilf is some(wilf) { wilf.advance(beats) } else { hers }
}
