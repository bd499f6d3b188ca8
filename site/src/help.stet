// How much help the juggler gives while she performs.

pub table Help | promise: Str {
  called       | "She calls out each throw."
  traced       | "She keeps quiet, but each throw leaves a colored trail."
  bare         | "No calls and no trails. Watch which line each throw reaches."
}
