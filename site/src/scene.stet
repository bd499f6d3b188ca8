// How far a round has got, in the terms that the stage and the cards share between acts and towns.

// A town's miss always tells her pattern. An act's does so only once the player gives up.
pub type Scene = warm_up | look | curtain_down | bravo | miss(is_told: Bool)

pub fn Scene.tells_her_pattern(self) -> Bool { self is :bravo | :miss(true) }
