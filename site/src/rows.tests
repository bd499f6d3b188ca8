// Helpers for the tests that try every row.
import ./pattern { Height, Row, max_height }

pub fn all_rows(beats: Size) -> List<Row> {
  choices = max_height + 1
  List.filled_by(choices.pow(beats), number => row_numbered(number, beats))
}

fn row_numbered(number: Int, beats: Size) -> Row {
  choices = max_height + 1
  var row = List<Height>()
  for beat in 0..beats { row.push(number / choices.pow(beat) % choices) }
  row
}

pub fn can_be_juggled(row: Row) -> Bool {
  Set.of(List.filled_by(row.size, beat => (beat + row[beat]) % row.size)).size == row.size
}
