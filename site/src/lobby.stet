// Which part of the program the player's ticket is for. The others wait as they were left.

pub type Attraction = acts | rehearsal | tour

pub var attraction = Attraction.acts

pub fn enter(chosen: Attraction) { @attraction = chosen }
