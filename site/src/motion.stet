// Where the hands and the objects are at any moment. x is measured from the juggler's middle, and y
// down from the top of the stage. Times are in beats.
import math { pi }
import ./pattern { Height, height_on }
import ./performer { Performer }

pub data Point { x: F64, y: F64 }
pub Point is vector

pub data Pose { at: Point, degrees: F64 = 0.0 }

const hand_level = 470.0
const floor_level = 580.0
pub const top_of_hat = Point { x: 0.0, y: 325.0 }

// An object is caught on its beat, and carried inward for this long before it's let go.
const dwell = 0.5
const toss_time = 2.0
const fall_time = 1.2
const bounce_time = 0.6

// Real heights grow with the square of the time aloft, which would crowd the low throws together.
const rises = [0.0, 28.0, 74.0, 128.0, 186.0, 248.0, 314.0, 382.0]

// The level that a throw of this height just reaches.
pub fn peak_level(height: Height) -> F64 { hand_level - rises[height] }

// The hands take turns, beginning with the one on the audience's left.
fn side_of(beat: Int) -> F64 {
  if beat % 2 == 0 { -1.0 } else { 1.0 }
}

pub fn catch_point(beat: Int) -> Point { Point { x: 98.0 * side_of(beat), y: hand_level } }
fn release_point(beat: Int) -> Point { Point { x: 40.0 * side_of(beat), y: hand_level } }
fn seat(beat: Int) -> Point { Point { x: 170.0 * side_of(beat), y: 750.0 } }

fn between(from: Point, to: Point, progress: F64) -> Point { from + (to - from) * progress }

// A parabola, whose middle is `rise` above the straight line between its ends.
data Arc { from: Point, to: Point, rise: F64 }

fn Arc.at(self, progress: F64) -> Point {
  lift = 4.0 * @rise * progress * (1.0 - progress)
  between(@from, @to, progress) - Point { x: 0.0, y: lift }
}

fn progress_of(time: F64, start: F64, length: F64) -> F64 {
  ((time - start) / length).clamp(0.0, 1.0)
}

fn scoop(beat: Int) -> Arc {
  Arc { from: catch_point(beat), to: release_point(beat), rise: -20.0 }
}

fn flight(beat: Int, height: Height) -> Arc {
  Arc { from: release_point(beat), to: catch_point(beat + height), rise: rises[height] }
}

fn flight_progress(beat: Int, height: Height, time: F64) -> F64 {
  progress_of(time, F64(beat) + dwell, F64(height) - dwell)
}

// Hand 0 throws on the even beats, and hand 1 on the odd ones.
pub fn hand_position(performer: Performer, hand: Int) -> Point {
  beat = ((performer.time - F64(hand)) / 2.0).floor().to_int_clamped() * 2 + hand
  since = performer.time - F64(beat)
  reach = Arc { from: release_point(beat), to: catch_point(beat), rise: 14.0 }
  working = if since < dwell {
    scoop(beat).at(since / dwell)
  } else {
    reach.at(progress_of(since, dwell, 2.0 - dwell))
  }

  // Around a rest, the hand sinks to the juggler's hip.
  nearest = if since < 1.0 { beat } else { beat + 2 }
  if nearest < 0 or height_on(performer.performance.throws, nearest) > 0 { return working }
  hip = Point { x: 44.0 * side_of(beat), y: 500.0 }
  between(working, hip, (1.0 + (since * pi).cos()) / 2.0)
}

pub fn object_pose(performer: Performer, object: Size) -> Pose {
  time = performer.time
  match performer.performance.objects[object] {
    :offered(due) => tossed_up(catch_point(due), due, time)
    :spare(due) if time < F64(due) => tossed_up(top_of_hat, due, time)
    :spare(due) => tumbling(top_of_hat, object, time - F64(due), knock: 110.0)
    :thrown(beat, height) => in_play(beat, height, time)
    :fallen(beat) => {
      knock = if height_on(performer.performance.throws, beat) == 0 { 12.0 } else { 80.0 }
      tumbling(catch_point(beat), object, time - F64(beat), knock: knock)
    }
  }
}

fn tossed_up(target: Point, due: Int, time: F64) -> Pose {
  progress = progress_of(time, F64(due) - toss_time, toss_time)
  Pose {
    at: Arc { from: seat(due), to: target, rise: 130.0 }.at(progress),
    degrees: 360.0 * progress,
  }
}

fn in_play(beat: Int, height: Height, time: F64) -> Pose {
  if time < F64(beat) + dwell {
    return Pose { at: scoop(beat).at(progress_of(time, F64(beat), dwell)) }
  }

  progress = flight_progress(beat, height, time)
  spins = F64((height - 1) / 2)
  Pose { at: flight(beat, height).at(progress), degrees: -side_of(beat) * 360.0 * spins * progress }
}

// How far each object skids, so that they don't all end in one heap.
const skids = [-44.0, 42.0, -4.0, -78.0, 20.0, -26.0, 64.0]

fn tumbling(from: Point, object: Size, since: F64, knock: F64) -> Pose {
  skid = skids[object]
  impact = Point { x: from.x + skid * 0.8, y: floor_level + F64(object) * 3.0 }
  stop = Point { x: from.x + skid, y: impact.y }
  at = if since < fall_time {
    Arc { from, to: impact, rise: knock }.at(since / fall_time)
  } else {
    Arc { from: impact, to: stop, rise: 18.0 }.at(progress_of(since, fall_time, bounce_time))
  }

  Pose { at, degrees: skid.sign() * 440.0 * progress_of(since, 0.0, fall_time + bounce_time) }
}

// An SVG path along as much of a throw as has been flown.
pub fn trail(beat: Int, height: Height, time: F64) -> Text {
  arc = flight(beat, height)
  progress = flight_progress(beat, height, time)
  end = arc.at(progress)
  control = arc.at(progress / 2.0) * 2.0 - between(arc.from, end, 0.5)
  "M {arc.from.written()} Q {control.written()} {end.written()}"
}

pub fn Point.written(self) -> Text { "{@x.to_fixed(1)} {@y.to_fixed(1)}" }
