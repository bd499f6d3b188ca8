// The player's roses, which the browser keeps from one visit to the next.
import storage
import ./acts { Act }
import ./bouquet { Bouquet }
import ./round { Roses }

const slot_key = "roses"

live saved = storage.slot(slot_key, Bouquet {}, from_text: Bouquet.from_saved)
pub live bouquet = @saved.value

fn stored() -> Bouquet? { Bouquet.from_saved(try Storage.get(:local, slot_key)) }

// This merges the window's roses with the stored ones. The slot's own `change` won't do, since it
// saves nothing more once a save has failed and another window has saved after it.
pub fn award(act: Act, roses: Roses) {
  var merged = stored() else Bouquet {}
  for played in Act.all { merged.award(played, @bouquet.roses_for(played)) }
  merged.award(act, roses)
  @saved.set(merged)
}
