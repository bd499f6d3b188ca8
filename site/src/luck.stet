// Where the page gets its luck. The rules take a generator, so that a test can repeat a deal.
import random { Rng }

// Any range will do that's far larger than the number of deals. This one is also below 2^53, up to
// which the page's JavaScript holds a whole number without a BigInt.
const seeds = 1 << 48

pub fn fresh_rng() -> Rng { random.new(Random.below(seeds)) }
