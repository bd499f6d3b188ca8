// Which part of the program the player's ticket is for. The others wait as they were left.
import ./scene { Scene }
import ./show
import ./touring

pub type Attraction = acts | rehearsal | tour

pub var attraction = Attraction.acts

// Rehearsal has no rounds, and so no scene.
pub live scene: Scene? = match @attraction {
  :acts => show.scene
  :rehearsal => none
  :tour => touring.scene
}

pub live is_curtain_down = @scene == :curtain_down

pub fn enter(chosen: Attraction) { @attraction = chosen }
