import random
import ./loops { is_same_loop }
import ./pattern { Row }
import ./rows

// The Tour's table in README.md: the objects, every length, and the lowest and highest throw.
const billed: List<(Int, List<Int>, Int, Int)> = [
  (3, [2, 3], 1, 6),
  (3, [3, 4, 5], 0, 7),
  (4, [4, 5, 6], 0, 7),
  (5, [5, 6, 7], 0, 7),
]

test "a leg deals every one of its lengths and heights, and no others" {
  leg = each(Leg.all)
  (objects, lengths, lowest, highest) = billed[Int(leg)]
  var rng = random.new(1), sizes = Set<Int>(), heights = Set<Int>()
  for _ in 0..100 {
    throws = leg.repertoire().compose([], edit rng).throws
    expect rows.can_be_juggled(throws) and throws.sum() == objects * throws.size
    sizes.add(throws.size)
    for height in throws { heights.add(height) }
  }

  expect sizes == Set.of(lengths)
  expect heights == Set.of(List.filled_by(highest - lowest + 1, step => lowest + step))
}

test "five rounds in the first three towns are five of their seven loops, even after 4 2 and 5 1" (
  seed: u32,
) {
  seven: List<Row> = [[4, 2], [5, 1], [4, 2, 3], [4, 4, 1], [5, 2, 2], [5, 3, 1], [6, 1, 2]]
  var rng = random.new(seed), dealt: List<Row> = copy seven[..each(0, 2)]

  // A tour has at most five rounds there.
  while dealt.size < 5 {
    throws = Leg.villages.repertoire().compose(dealt, edit rng).throws
    dealt.push(throws)
  }

  expect seven.count(known => dealt.any(throws => is_same_loop(throws, known))) == 5
}

expect Set.of(Town.all.map(town => Text(town.title))).size == 12
