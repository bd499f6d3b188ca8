// The Tour's route, and how each town's pattern is made up.
import random { Rng }
import ./acts { Help, max_shuffles }
import ./loops { is_same_loop, repeats_itself }
import ./pattern { Height, Pattern, Row }

// Each leg of the route is three towns that ask the same of her.
pub table Leg | objects: Height | shortest: Size | longest: Size | lowest: Height | highest: Height
    | help: Help {
  villages | 3 | 2 | 3 | 1 | 6 | :traced
  markets  | 3 | 3 | 5 | 0 | 7 | :traced
  seaside  | 4 | 4 | 6 | 0 | 7 | :traced
  cities   | 5 | 5 | 7 | 0 | 7 | :bare
}

pub table Town    | title: Str        | leg: Leg {
  little_fumbling | "Little Fumbling" | :villages
  turnip_green    | "Turnip Green"    | :villages
  much_dropping   | "Much Dropping"   | :villages
  market_lobbing  | "Market Lobbing"  | :markets
  chipping_teapot | "Chipping Teapot" | :markets
  upper_flinging  | "Upper Flinging"  | :markets
  herring_sands   | "Herring Sands"   | :seaside
  catchpool       | "Catchpool"       | :seaside
  tumble_on_sea   | "Tumble-on-Sea"   | :seaside
  hurlchester     | "Hurlchester"     | :cities
  loftminster     | "Loftminster"     | :cities
  great_ovation   | "Great Ovation"   | :cities
}

claim Town.all.size == 12
claim every town: Town { Int(town.leg) == Int(town) / 3 }

pub fn Town.number(self) -> Int { Int(self) + 1 }
pub fn Town.gives_chance_back(self) -> Bool { @number() % 3 == 0 and @number() < Town.all.size }

pub fn Leg.allows(self, pattern: Pattern) -> Bool {
  pattern.objects == @objects
    and @shortest <= pattern.throws.size <= @longest
    and pattern.throws.all(height => @lowest <= height <= @highest)
    and not repeats_itself(pattern.throws)
}

// Whether the leg could have made up this pattern.
pub fn Leg.can_deal(self, pattern: Pattern, dealt: [Row]) -> Bool {
  @allows(pattern) and not dealt.any(seen => is_same_loop(pattern.throws, seen))
}

// Makes up a pattern that isn't one of those already dealt. Each shuffle draws its length afresh,
// since a tour can use up all the loops of one length.
pub fn Leg.compose(self, dealt: [Row], edit rng: Rng) -> Pattern {
  claim @allows(result)
  claim every seen in dealt { not is_same_loop(result.throws, seen) }

  for _ in 0..max_shuffles {
    var composed = Pattern.plain(@objects, @shortest + rng.below(@longest - @shortest + 1))
    composed.shuffle(@lowest, @highest, edit rng)
    is_stale = dealt.any(seen => is_same_loop(composed.throws, seen))
    if not is_stale and not repeats_itself(composed.throws) { return composed }
  }

  panic("a tour ends before a leg's loops run out, and a shuffle soon finds a fresh one")
}
