// The things that the audience has brought along.
import random { Rng }

pub table Prop | noun: Str     | article: Str {
  shoe         | "shoe"        | "a"
  turnip       | "turnip"      | "a"
  teapot       | "teapot"      | "a"
  herring      | "herring"     | "a"
  duck         | "rubber duck" | "a"
  umbrella     | "umbrella"    | "an"
  cheese       | "cheese"      | "some"
  clock        | "alarm clock" | "an"
  teeth        | "false teeth" | "somebody’s"
  cactus       | "cactus"      | "a"
  sock         | "odd sock"    | "an"
  loaf         | "stale loaf"  | "a"
}

// Different props, among which there's always a shoe or a turnip.
pub fn collect(count: Size, edit rng: Rng) -> List<Prop> {
  classic = if rng.chance(0.5) { Prop.shoe } else { Prop.turnip }
  var offerings = Prop.all.filter(prop => prop != classic)
  rng.shuffle(edit offerings)
  offerings.insert(0, classic)
  offerings.truncate(count)
  offerings
}

// Such as "a shoe, a turnip and an umbrella".
pub fn listed(props: [Prop]) -> Text { joined(props.map(prop => "{prop.article} {prop.noun}")) }

// Puts commas between the names, and "and" before the last.
pub fn joined(take names: List<Text>) -> Text {
  last = names.pop() else return "nothing"
  if names.is_empty() { last } else { "{names.join(", ")} and {last}" }
}

expect listed([:shoe, :cheese, :umbrella]) == "a shoe, some cheese and an umbrella"
expect listed([:turnip]) == "a turnip" and listed([]) == "nothing"

test "no prop is offered twice" (seed: u32) {
  var rng = random.new(seed)
  count = each(1..=7)
  offerings = collect(count, edit rng)
  expect offerings.size == count and Set.of(offerings).size == count
  expect offerings.has(:shoe) or offerings.has(:turnip)
}
