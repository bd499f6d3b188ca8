// The most roses that each act has won.
import json { Json }
import ./acts { Act }
import ./round { Roses, most_roses }

pub const all_roses = most_roses * Act.all.size

pub data Bouquet { best: Map<Text, Roses> = Map() }
pub Bouquet is Json

// Text that gives a name twice is unreadable, since nothing can settle which was meant.
pub fn Bouquet.from_saved(saved: Str) -> Bouquet? {
  document = try json.parse_object(saved)
  json.try_decode<Bouquet>(saved) else salvage(document)
}

// The entries that are sound, if there are any, so that a damaged one doesn't cost the others.
fn salvage(document: json.Doc) -> Bouquet? {
  var best = Map<Text, Roses>()
  for entry in try document.at("best").as_object() {
    count = entry.value.as_int() else continue
    if Roses.of(count) is some(roses) { best[entry.name] = roses }
  }

  if best.is_empty() { none } else { Bouquet { best } }
}

pub fn Bouquet.roses_for(self, act: Act) -> Roses {
  // An act that has never been won has no roses.
  claim @best.has(act.name) or result == 0

  @best.get(act.name) else 0
}

pub fn Bouquet.total(self) -> Int { Act.all.sum(act => Int(@roses_for(act))) }

pub fn Bouquet.award(edit self, act: Act, roses: Roses) {
  // Playing on never costs a rose that has been won, in this act or any other.
  claim @roses_for(act) == max(old @roses_for(act), roses)
  claim every other: Act { other == act or @roses_for(other) == old @roses_for(other) }

  @best[act.name] = max(@roses_for(act), roses)
}

// Where a player who comes back should pick up.
pub fn Bouquet.first_unwon(self) -> Act {
  Act.all.first_where(act => @roses_for(act) == 0) else Act.opener
}

test "only an act's best go counts" {
  var bouquet = Bouquet {}
  bouquet.award(:opener, 3)
  bouquet.award(:opener, 1)
  bouquet.award(:mime, 2)
  expect bouquet.total() == 5 and bouquet.first_unwon() == :waltz
}

test "someone who has won every act picks up at the first" {
  var bouquet = Bouquet {}
  for act in Act.all { bouquet.award(act, 1) }
  expect bouquet.first_unwon() == :opener
}

expect Bouquet { best: Map.of(["waltz", "no_such_act"], name => (Text(name), 2)) }.total() == 2
