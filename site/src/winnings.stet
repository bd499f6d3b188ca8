// The player's roses, which the browser keeps from one visit to the next.
import storage
import ./acts { Act }
import ./bouquet { Bouquet }
import ./round { Roses }

const slot_key = "roses"

live saved = storage.slot(slot_key, Bouquet {}, from_text: Bouquet.from_saved, shows_notice: false)
pub live bouquet = @saved.value

// What a reload would show. A failed save leaves the window ahead of it.
var on_reload = stored()
live other_windows = storage.watch(slot_key, on.outside_change: catch_up())

pub live has_unsaved_roses = Act.all.any(act => @bouquet.roses_for(act) > @on_reload.roses_for(act))

// Both are read at once, or the tickets would seem to be ahead for a moment.
fn catch_up() {
  @saved.read_again()
  @on_reload = stored()
}

fn stored() -> Bouquet {
  text = Storage.get(:local, slot_key) else return Bouquet {}
  Bouquet.from_saved(text) else Bouquet {}
}

// This merges the window's roses with the stored ones. The slot's own `change` won't do, since it
// saves nothing more once a save has failed and another window has saved after it.
pub fn award(act: Act, roses: Roses) {
  var merged = stored()
  for played in Act.all { merged.award(played, @bouquet.roses_for(played)) }
  merged.award(act, roses)
  @saved.set(merged)
  @on_reload = stored()
}
