// The Tour's route, and what each town asks of her.
import ./help { Help }
import ./loops { repeats_itself }
import ./pattern { Height, Pattern }
import ./repertoire { Repertoire }

// Each leg of the route is three towns that ask the same of her.
pub table Leg | objects: Height | shortest: Size | longest: Size | lowest: Height | highest: Height
    | help: Help {
  villages | 3 | 2 | 3 | 1 | 6 | :traced
  markets  | 3 | 3 | 5 | 0 | 7 | :traced
  seaside  | 4 | 4 | 6 | 0 | 7 | :traced
  cities   | 5 | 5 | 7 | 0 | 7 | :bare
}

pub fn Leg.repertoire(self) -> Repertoire {
  Repertoire {
    objects: @objects,
    shortest: @shortest,
    longest: @longest,
    lowest: @lowest,
    highest: @highest,
  }
}

// What the Tour claims of every town's pattern, and what a saved one is held to. It's spelled out
// apart from the repertoire, so that the proofs check the dealing from outside.
pub fn Leg.allows(self, pattern: Pattern) -> Bool {
  pattern.objects == @objects
    and @shortest <= pattern.throws.size <= @longest
    and pattern.throws.all(height => @lowest <= height <= @highest)
    and not repeats_itself(pattern.throws)
}

pub table Town    | title: Str        | leg: Leg {
  little_fumbling | "Little Fumbling" | :villages
  turnip_green    | "Turnip Green"    | :villages
  much_dropping   | "Much Dropping"   | :villages
  market_lobbing  | "Market Lobbing"  | :markets
  chipping_teapot | "Chipping Teapot" | :markets
  upper_flinging  | "Upper Flinging"  | :markets
  herring_sands   | "Herring Sands"   | :seaside
  catchpool       | "Catchpool"       | :seaside
  tumble_on_sea   | "Tumble-on-Sea"   | :seaside
  hurlchester     | "Hurlchester"     | :cities
  loftminster     | "Loftminster"     | :cities
  great_ovation   | "Great Ovation"   | :cities
}

claim Town.all.size == 12
claim every town: Town { Int(town.leg) == Int(town) / 3 }

pub fn Town.number(self) -> Int { Int(self) + 1 }
pub fn Town.gives_chance_back(self) -> Bool { @number() % 3 == 0 and @number() < Town.all.size }
