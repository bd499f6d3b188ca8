// The comic-strip words that mark a mishap for a moment.
import ./motion { Point }
import ./performer { Performer }

pub data Exclamation { word: Text, at: Point }

const beats_shown = 2.0

pub fn of(performer: Performer) -> List<Exclamation> {
  var found = List<Exclamation>()
  for whereabouts in performer.performance.objects {
    exclamation = match whereabouts {
      :fallen(beat) if is_recent(beat, performer.time) => for_fall(performer, beat)
      :spare(due) if is_recent(due, performer.time) => Exclamation {
        word: "Ow!",
        at: motion.top_of_hat,
      }
      else => continue
    }

    if not found.has(exclamation) { found.push(exclamation) }
  }

  if found.is_empty() and performer.latest == :empty_handed {
    found.push(Exclamation {
      word: "Eh?",
      at: motion.catch_point(performer.performance.next_beat - 1),
    })
  }

  found
}

fn is_recent(beat: Size, time: F64) -> Bool { 0.0 <= time - F64(beat) < beats_shown }

fn for_fall(performer: Performer, beat: Size) -> Exclamation {
  casualties = performer.performance.objects.count(object => object == :fallen(beat))
  Exclamation { word: if casualties > 1 { "Bonk!" } else { "Oops!" }, at: motion.catch_point(beat) }
}

test "each mishap has its word" {
  (throws, beats, words) = each(
    ([5, 3, 1], 7.5, ""),
    ([4, 3, 2], 7.5, "Bonk!"),
    ([3, 4, 0], 8.5, "Oops!"),
    ([4, 4, 4], 6.5, "Eh?"),
    ([2, 2, 2], 12.5, "Ow!"),
    ([2, 2, 2], 14.5, ""),
  )
  var performer = Performer([throws[0], throws[1], throws[2]], 3)
  _ = performer.advance(beats)
  expect of(performer).map(exclamation => exclamation.word).join(" ") == words
}
