// What the browser keeps of the Tour, for the next visit and for its other windows.
import json
import ./tour { Tour }
import ./towns { Town }

pub const tour_key = "tour"

// The record has a key of its own, so that a damaged tour doesn't cost it.
const record_key = "tour.record"

type TownCount = Int where 0 <= it <= Town.all.size

// The saved text as this window last saw it. A failed save leaves the window ahead of that text, so
// only a change to the text is news.
var last_seen = Storage.get(:local, tour_key)

pub var most_towns_won: Int = max(stored_record(), saved_tour()?.towns_won() else 0)
pub var has_failed = false

// None if there's no saved tour, or it's damaged.
pub fn saved_tour() -> Tour? { json.try_decode<Tour>(try @last_seen) }

fn stored_record() -> TownCount {
  saved = Storage.get(:local, record_key) else return 0
  json.try_decode<TownCount>(saved) else 0
}

// Returns whether another window has changed the saved tour.
pub fn read_again() -> Bool {
  @most_towns_won = max(@most_towns_won, stored_record())
  latest = Storage.get(:local, tour_key)
  if latest == @last_seen { return false }
  @last_seen = latest
  true
}

pub fn save(played: Tour) {
  // The Tour never touches the roses.
  claim before Storage.set(_, key, _) { key == "tour" or key == "tour.record" }

  is_record_saved = save_record(played.towns_won())
  is_tour_saved = write(json.encode(played))
  @has_failed = not (is_record_saved and is_tour_saved)
  if not is_tour_saved { erase_outplayed_round(played) }
}

// Returns whether the browser now has the most towns won.
fn save_record(towns_won: Int) -> Bool {
  @most_towns_won = max(@most_towns_won, towns_won)
  @most_towns_won <= stored_record() or Storage.set(:local, record_key, "{@most_towns_won}")
}

// After a failed save, a reload would go back to the older one. That's erased if it would give a
// look or an answer a second time, which a saved verdict can't, and nor can older arcs.
fn erase_outplayed_round(played: Tour) {
  older = saved_tour() else return
  if older.has_verdict() { return }
  has_moved_on = not played.has_same_round_and_progress(older)
  has_peeked = played.chances != older.chances
  if has_moved_on or has_peeked { _ = write(none) }
}

fn write(text: Text?) -> Bool {
  is_written = Storage.set(:local, tour_key, text)
  if is_written { @last_seen = text }
  is_written
}
