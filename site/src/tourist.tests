// What a player does and sees on the Tour, for the page tests.
import test_tabs { BrowserTab, css }
import ./player

pub const peek = "Peek (costs a chance)"

pub fn set_out() -> BrowserTab { player.take_a_seat(ticket: player.tour_ticket) }

pub fn reload(tab: BrowserTab) {
  tab.reload()
  player.choose_ticket(tab, player.tour_ticket)
}

// A saved tour, before town 1 starts, in which she throws 5 1.
pub const shower = `{"town":"little_fumbling","chances":3,"earlier":[],"pattern":{"throws":[5,1],"objects":3},"offerings":["shoe","turnip","teapot"],"answer":[3,3,3],"progress":"ready"}`

// The last town, with two chances and a loop of seven.
pub fn last_town() -> Text {
  earlier = List.filled(11, "[4,2]").join(",")
  `{"town":"great_ovation","chances":2,"earlier":[`
    + earlier
    + `],"pattern":{"throws":[7,7,7,7,7,0,0],"objects":5},"offerings":["shoe","teeth","clock","duck","umbrella"],"answer":[5,5,5],"progress":"ready"}`
}

pub fn come_back_to(saved: Str) -> BrowserTab {
  tab = player.take_a_seat()
  tab.store(:local, "tour", saved)
  reload(tab)
  tab
}

// Learns her loop by eye, length and all, in a look that has just begun.
pub fn follow(tab: BrowserTab) -> List<Int> {
  seen = player.count_throws(tab, "madame", 14)
  for length in 1..=7 {
    if seen[length..] == seen[..seen.size - length] { return seen[..length] }
  }

  panic("her throws don't repeat")
}

pub fn study(tab: BrowserTab) -> List<Int> {
  tab.click("Start the act")
  throws = follow(tab)
  tab.click("I’ve got it")
  throws
}

pub fn set_arcs(tab: BrowserTab, throws: [Int]) {
  while tab.count(css(".arc")) < throws.size { tab.click("Add a throw") }
  while tab.count(css(".arc")) > throws.size { tab.click("Remove a throw") }
  player.set_arcs(tab, throws)
}

pub fn answer(tab: BrowserTab, throws: [Int]) {
  set_arcs(tab, throws)
  tab.click("Send Wilf on")
}

pub fn win(tab: BrowserTab) { answer(tab, study(tab)) }

// The town, the chances left, and the number on the ticket.
pub fn standing(tab: BrowserTab) -> (Int, Int, Int) {
  chances = number_in(tab, ".chances", word: 0)
  expect tab.count(css(".chances > span:not(.spent)")) == chances
  (number_in(tab, ".kicker", word: 1), chances, number_in(tab, ".record", word: 0))
}

fn number_in(tab: BrowserTab, selector: Str, word: Size) -> Int {
  tab.texts(css(selector))[0].words().list()[word].to_int() else panic("it isn't a number")
}

pub fn buttons(tab: BrowserTab) -> List<Text> { tab.texts(css(".actions button")) }
