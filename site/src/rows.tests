// Making rows and patterns for the tests, and telling them apart without the code's help.
import json
import ./pattern { Height, Pattern, Row, max_height }

pub fn all_rows(beats: Size) -> List<Row> {
  choices = max_height + 1
  List.filled_by(choices.pow(beats), number => row_numbered(number, beats))
}

fn row_numbered(number: Int, beats: Size) -> Row {
  choices = max_height + 1
  var row = List<Height>()
  for beat in 0..beats { row.push(number / choices.pow(beat) % choices) }
  row
}

pub fn can_be_juggled(row: Row) -> Bool {
  Set.of(List.filled_by(row.size, beat => (beat + row[beat]) % row.size)).size == row.size
}

pub fn pattern_of(throws: [Int]) -> Pattern {
  objects = throws.sum() / throws.size
  json.try_decode<Pattern>(
    "\{\"throws\":{json.encode(throws.map(height => height))},\"objects\":{objects}}"
  ) else panic("it can't be juggled")
}

// A loop's name, which is the same from every starting point.
pub fn name_of(throws: [Int]) -> Text {
  turns = List.filled_by(throws.size, start => throws[start..] + throws[..start])
  turns.map(turn => turn.map(height => "{height}").join(" ")).sorted()[throws.size - 1]
}
