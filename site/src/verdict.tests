import test_tabs { BrowserTab, css, wait }
import ./player { beat }
import ./props { Prop }

with test_tabs

fn drawn_as(tab: BrowserTab, object: Int) -> Prop {
  Prop.all.first_where(
    prop => tab.count(css(".juggler-wilf .object-{object} .prop-{prop.name}")) == 1
  ) else panic("it has no picture")
}

test "Wilf juggles the answer as it was given, and she starts a right one where he does" {
  tab = player.take_a_seat()
  throws = player.study(tab, 2)
  player.answer(tab, throws.reversed())
  artist = each("madame", "wilf")
  billed = if artist == "wilf" { throws.reversed() } else { throws }
  expect player.count_throws(tab, artist, 2) == throws.reversed()
  expect tab.texts(css(".placard-{artist} .throw")) == player.written(billed)
  expect tab.count(css(".burst")) == 0
}

test "at a Bravo they move as one, and her placard still reads as the story does" {
  tab = player.take_a_seat(ticket: 7)
  throws = player.study(tab, 5)
  player.answer(tab, throws[2..] + throws[..2])
  hers = player.written(throws)
  expect tab.texts(css(".story"))
    == ["She threw {hers.join(" ")}. You started at her throw 3, and it’s the same loop."]
  expect tab.texts(css(".placard-madame .throw")) == hers
  wait(beat * 2 + 300ms)
  for place in [3, 4, 5, 1, 2, 3, 4, 5, 1, 2] {
    wait(beat)
    expect player.poses(tab, "madame") == player.poses(tab, "wilf")
    expect tab.count(css(".placard-madame .lit:nth-of-type({place})")) == 1
  }
}

test "after a miss, she starts from her own first throw" {
  tab = player.take_a_seat()
  throws = player.study(tab, 2)
  player.answer(tab, [throws[1], 7])
  expect player.count_throws(tab, "madame", 2) == throws
}

test "the objects that the card names are the ones that collide" {
  tab = player.take_a_seat()
  _ = player.study(tab, 2)
  player.answer(tab, [4, 3])
  expect tab.texts(css(".lead")) == ["Collision!"]
  (first, second) = (drawn_as(tab, 0).noun, drawn_as(tab, 1).noun)
  expect tab.texts(css(".story"))
    == ["On beat 5, the {first} and the {second} come down in the same hand."]
  wait(beat * 6 + 300ms)

  // On beat 4, all three of his objects are still in the air.
  expect tab.texts(css(".burst")) == ["Eh?"]
  wait(beat)
  expect tab.texts(css(".juggler-wilf .burst")) == ["Bonk!"]
  wait(beat * 2)
  expect [0, 1].all(object => player.level_of(tab, "wilf", object) >= 580.0)
  expect [0, 1, 2].all(object => player.level_of(tab, "madame", object) <= 490.0)
}

test "when three objects collide, the card names all three" {
  tab = player.take_a_seat(ticket: 2)
  billed = tab.texts(css(".offerings figcaption"))
  player.skip_to_arcs(tab)
  player.answer(tab, [4, 3, 2])
  (first, second, third) = (drawn_as(tab, 0), drawn_as(tab, 1), drawn_as(tab, 2))
  expect billed == ["The audience offers {props.listed([first, second, third])}."]
  expect tab.texts(css(".headline")) == ["Collision!"]
  expect tab.texts(css(".story")) == [
    "On beat 5, the {first.noun}, the {second.noun} and the {third.noun} come down in the same hand.",
  ]
}

test "a miss keeps her numbers secret, and can be mended" {
  tab = player.take_a_seat()
  throws = player.study(tab, 2)
  player.answer(tab, [throws[1], 7])
  expect tab.texts(css(".placard-madame .throw")) == ["?", "?"]
  expect tab.texts(css(".hint")) == ["Throws that fit her loop: 1 of 2."]
  tab.click("Try again")
  expect tab.texts(css(".knob")) == player.written([throws[1], 7])
  player.answer(tab, throws)
  expect tab.texts(css(".lead")) == ["Bravo!"]
}

test "giving up tells the answer, and the encore is a different loop" {
  tab = player.take_a_seat()
  throws = player.study(tab, 2)
  player.answer(tab, [0, 0])
  tab.click("Tell me the answer")
  expect tab.texts(css(".hint")) == ["She threw {throws[0]} {throws[1]}. You called 0 0."]
  expect tab.texts(css(".actions button")) == ["Encore", "Next act"]
  tab.click("Encore")
  expect tab.count(css(".juggler")) == 1
  expect player.study(tab, 2).sorted() != throws.sorted()
}

test "with five objects, the arcs, the verdict and the chart all count five" {
  tab = player.take_a_seat(ticket: 8)
  player.skip_to_arcs(tab)
  expect tab.texts(css(".knob")) == ["5", "5", "5", "5"]
  expect tab.texts(css(".average")) == ["Your throws average 5, just right for 5 objects."]
  tab.click("Send Wilf on")
  expect tab.texts(css(".headline")) == ["A fine trick, but not hers"]
  expect tab.count(css(".juggler-wilf .object")) == 5
  expect tab.count(css(".flight.height-5")) == 12
}

test "the first act has two loops, so its encores take them in turn" {
  tab = player.take_a_seat()
  var was_shower: Bool? = none
  for _ in 0..8 {
    player.give_up(tab)
    is_shower = tab.texts(css(".placard-madame .throw")).has("5")
    expect was_shower != is_shower
    was_shower = is_shower
    tab.click("Encore")
  }
}
