// What a player does and sees, for the page tests.
import random
import test_tabs { BrowserTab, css, open_tab, wait }

pub const beat = 600ms

// Opens the page, and chooses the ticket at that place if one is given.
pub fn take_a_seat(ticket: Int? = none) -> BrowserTab {
  tab = open_tab("/")
  tab.set_frame_rate(10)
  if ticket is some(place) { choose_ticket(tab, place) }
  tab
}

// How far down the stage an object is drawn.
pub fn level_of(tab: BrowserTab, artist: Str, object: Int) -> F64 {
  transform = tab.attribute(css(".juggler-{artist} .object-{object}"), "transform")
    else panic("it isn't placed")
  transform.cut(')').0.cut(' ').1?.to_float() else panic("it has no y")
}

// Where each object on the stage is drawn.
pub fn poses(tab: BrowserTab, artist: Str) -> List<Text?> {
  List.filled_by(
    tab.count(css(".juggler-{artist} .object")),
    object => tab.attribute(css(".juggler-{artist} .object-{object}"), "transform"),
  )
}

// The object that's being carried, which dips just below the level of the catches.
fn in_hand(tab: BrowserTab, artist: Str) -> Int? {
  for object in 0..tab.count(css(".juggler-{artist} .object")) {
    if 470.0 < level_of(tab, artist, object) <= 490.0 { return object }
  }

  none
}

// Watches a juggler who has just come on, and counts the beats until each object is thrown again.
// The first throw comes after `lead_in` beats.
pub fn count_throws(tab: BrowserTab, artist: Str, beats: Int, lead_in: Int = 3) -> List<Int> {
  wait(beat * (lead_in - 1) + 200ms)
  var held = List<Int?>()
  for _ in 0..beats + 7 {
    wait(beat)
    held.push(in_hand(tab, artist))
  }

  List.filled_by(beats, at => {
    if held[at] is none { return 0 }
    1 + (held[at + 1..].find(held[at]) else panic("it was never thrown again"))
  })
}

// Starts the act, learns its pattern by eye, and drops the curtain.
pub fn study(tab: BrowserTab, beats: Int) -> List<Int> {
  tab.click("Start the act")
  throws = count_throws(tab, "madame", beats)
  tab.click("I’ve got it")
  throws
}

// The presses that get through a new round without learning her loop, in an act or a town. They
// leave the arcs level, which is never the answer.
pub const to_the_arcs: List<Text> = ["Start the act", "I’ve got it"]
pub const to_a_miss: List<Text> = to_the_arcs + ["Send Wilf on"]
pub const to_the_answer: List<Text> = to_a_miss + ["Tell me the answer"]

fn click_each(tab: BrowserTab, buttons: [Text]) {
  for button in buttons { tab.click(button) }
}

pub fn skip_to_arcs(tab: BrowserTab) { click_each(tab, to_the_arcs) }
pub fn miss(tab: BrowserTab) { click_each(tab, to_a_miss) }
pub fn give_up(tab: BrowserTab) { click_each(tab, to_the_answer) }

pub fn set_arcs(tab: BrowserTab, throws: [Int]) {
  for at, height in throws { tab.type("Throw {at + 1}", "{height}") }
}

pub fn answer(tab: BrowserTab, throws: [Int]) {
  set_arcs(tab, throws)
  tab.click("Send Wilf on")
}

pub fn written(throws: [Int]) -> List<Text> { throws.map(height => "{height}") }

pub fn choose_ticket(tab: BrowserTab, place: Int) {
  tab.click(css("[role=tab]:nth-child({place})"))
}

// Goes to a ticket by the arrow keys, which choose every ticket on the way.
pub fn walk(tab: BrowserTab, from: Int, to: Int) {
  tab.focus(css("[role=tab][aria-selected=true]"))
  for _ in 0..(to - from).abs() {
    tab.press(if to > from { "right" } else { "left" })
  }
}

pub const rehearsal_ticket = 9
pub const tour_ticket = 10

// Tickets that take in every act three times, in shuffled orders, and the last time by way of
// Rehearsal.
pub fn wandering() -> List<Int> {
  var rng = random.new(1), acts = List.filled_by(8, place => place + 1), route = List<Int>()
  for lap in 1..=3 {
    rng.shuffle(edit acts)
    for act in acts {
      if lap == 3 { route.extend([act, rehearsal_ticket]) }
      route.push(act)
    }
  }

  route
}

pub fn roses_on_ticket(tab: BrowserTab, place: Int) -> Int {
  tab.count(css("[role=tab]:nth-child({place}) .rose-row > g:not(.missing)"))
}
