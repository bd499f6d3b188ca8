// What the browser keeps of the Tour, for the next visit and for its other windows.
import json
import ./tour { Tour }
import ./towns { Town }

pub const tour_key = "tour"

// The record has a key of its own, so that a damaged tour doesn't cost it.
const record_key = "tour.record"

type TownCount = Int where 0 <= it <= Town.all.size

// The saved text as this window last saw it. A failed save leaves the window ahead of that text, so
// only a change to the text is news.
var last_seen = Storage.get(:local, tour_key)

pub var most_towns_won: Int = max(stored_record(), saved_tour()?.towns_won() else 0)
pub var has_failed = false

// None if there's no saved tour, or it's damaged.
pub fn saved_tour() -> Tour? { json.try_decode<Tour>(try @last_seen) }

fn stored_record() -> TownCount {
  saved = Storage.get(:local, record_key) else return 0
  json.try_decode<TownCount>(saved) else 0
}

// Returns whether another window has changed the saved tour.
pub fn read_again() -> Bool {
  @most_towns_won = max(@most_towns_won, stored_record())
  latest = Storage.get(:local, tour_key)
  if latest == @last_seen { return false }
  @last_seen = latest
  true
}

pub fn save(played: Tour) {
  // The Tour never touches the roses.
  claim before Storage.set(_, key, _) { key == "tour" or key == "tour.record" }

  @most_towns_won = max(@most_towns_won, played.towns_won())
  is_record_saved =
    @most_towns_won <= stored_record() or Storage.set(:local, record_key, "{@most_towns_won}")
  is_saved = write(json.encode(played))
  @has_failed = not (is_saved and is_record_saved)

  // A reload would go back to the older save, and give its look or its answer a second time.
  if not is_saved
      and saved_tour() is some(older)
      and not older.has_verdict()
      and not older.is_same_but_for_arcs(played) {
    _ = write(none)
  }
}

fn write(text: Text?) -> Bool {
  is_written = Storage.set(:local, tour_key, text)
  if is_written { @last_seen = text }
  is_written
}
