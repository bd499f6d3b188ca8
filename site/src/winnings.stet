// The player's roses, which the browser keeps from one visit to the next.
import storage
import ./acts { Act }
import ./bouquet { Bouquet }
import ./round { Roses }

live saved = storage.slot("roses", Bouquet {}, from_text: Bouquet.from_saved)
pub live bouquet = @saved.value

pub fn award(act: Act, roses: Roses) { @saved.change(it => it.award(act, roses)) }
