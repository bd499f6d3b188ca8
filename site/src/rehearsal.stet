// The state of the rehearsal, where Wilf tries any row and nothing is at stake.
import ./pattern { Height, Row }
import ./performance { Outcome }
import ./performer { Performer, attempting }
import ./tempo

pub const longest_row = 5

pub var wilf = attempting([4, 4, 1])
pub live row = @wilf.performance.throws

pub fn try_out(throws: Row) { @wilf = attempting(throws) }

pub fn set_throw(beat: Size, height: Height) {
  var throws = @row
  throws[beat] = height
  try_out(throws)
}

pub fn add_throw() { try_out(@row + [3]) }
pub fn remove_throw() { try_out(@row[..@row.size - 1]) }

pub fn let_him_juggle() { tempo.resume() }

pub fn advance(beats: F64) -> List<Outcome> { @wilf.advance(beats) }
