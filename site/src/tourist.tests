// What a player does and sees on the Tour, for the page tests.
import test_tabs { BrowserTab, css }
import ./player
import ./saves { SavedTour }

pub const peek = "Peek (costs a chance)"

pub fn set_out() -> BrowserTab { player.take_a_seat(ticket: player.tour_ticket) }

pub fn reload(tab: BrowserTab) {
  tab.reload()
  player.choose_ticket(tab, player.tour_ticket)
}

// Saves a tour as another window would.
pub fn store(tab: BrowserTab, saved: SavedTour, is_heard: Bool = true) {
  tab.store(:local, "tour", saved.text(), is_heard: is_heard)
}

pub fn is_stored(tab: BrowserTab, saved: SavedTour) -> Bool {
  tab.stored(:local, "tour") == saved.text()
}

pub fn come_back_to(saved: SavedTour) -> BrowserTab {
  tab = player.take_a_seat()
  store(tab, saved)
  reload(tab)

  // The page would have saved a fresh tour over one that it couldn't read.
  expect is_stored(tab, saved)
  tab
}

// Learns her loop by eye, length and all, in a look that has just begun.
pub fn follow(tab: BrowserTab) -> List<Int> {
  seen = player.count_throws(tab, "madame", 14)
  for length in 1..=7 {
    if seen[length..] == seen[..seen.size - length] { return seen[..length] }
  }

  panic("her throws don't repeat")
}

pub fn study(tab: BrowserTab) -> List<Int> {
  tab.click("Start the act")
  throws = follow(tab)
  tab.click("I’ve got it")
  throws
}

pub fn set_arcs(tab: BrowserTab, throws: [Int]) {
  while tab.count(css(".arc")) < throws.size { tab.click("Add a throw") }
  while tab.count(css(".arc")) > throws.size { tab.click("Remove a throw") }
  player.set_arcs(tab, throws)
}

pub fn answer(tab: BrowserTab, throws: [Int]) {
  set_arcs(tab, throws)
  tab.click("Send Wilf on")
}

pub fn win(tab: BrowserTab) { answer(tab, study(tab)) }

// The town, the chances left, and the number on the ticket.
pub fn standing(tab: BrowserTab) -> (Int, Int, Int) {
  chances = number_in(tab, ".chances", word: 0)
  expect tab.count(css(".chances > span:not(.spent)")) == chances
  (number_in(tab, ".kicker", word: 1), chances, number_in(tab, ".record", word: 0))
}

fn number_in(tab: BrowserTab, selector: Str, word: Size) -> Int {
  tab.texts(css(selector))[0].words().list()[word].to_int() else panic("it isn't a number")
}

pub fn buttons(tab: BrowserTab) -> List<Text> { tab.texts(css(".actions button")) }
