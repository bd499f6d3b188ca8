// Winning roses and saving them.
import random
import test_tabs { BrowserTab, css, open_blank_tab }
import ./player
import ./tourist

with test_tabs

fn come_back_with(saved_text: Str) -> BrowserTab {
  tab = open_blank_tab()
  tab.store(:local, "roses", saved_text)
  tab.visit("/")
  tab.set_frame_rate(10)
  tab
}

fn first_three(tab: BrowserTab) -> List<Int> {
  [1, 2, 3].map(place => player.roses_on_ticket(tab, place))
}

const warning = "Your roses couldn’t be saved, so a reload may lose them."

fn alerts(tab: BrowserTab) -> List<Text> { tab.texts(css("[role=alert]")) }

test "roses are won, kept after a reload, and lead on to the next act" {
  tab = player.take_a_seat()
  throws = player.study(tab, 2)
  tab.click("Peek (costs a rose)")
  tab.click("I’ve got it")
  player.answer(tab, throws)
  expect tab.count(css(".thrown-rose")) == 2 and tab.texts(css(".prize")) == ["You win 2 roses."]
  tab.reload()
  expect [1, 2].map(place => player.roses_on_ticket(tab, place)) == [2, 0]
  expect tab.texts(css("h2")) == ["The Greengrocer’s Waltz"]
}

test "a miss costs a rose, and being told the answer wins none" {
  tab = player.take_a_seat()
  _ = player.study(tab, 2)
  player.answer(tab, [7, 7])
  expect tab.texts(css(".prize")) == ["You can still win 2 roses."]
  tab.click("Tell me the answer")
  expect tab.count(css(".prize")) == 0 and tab.count(css(".thrown-rose")) == 0
  expect player.roses_on_ticket(tab, 1) == 0
}

test "saved roses are shown, and those for an act that isn't on the program are passed over" {
  tab = come_back_with(`{"best":{"opener":3,"mime":1,"sword_swallowing":2}}`)
  expect first_three(tab) == [3, 0, 1]
  expect tab.texts(css("h2")) == ["The Greengrocer’s Waltz"]
}

test "saved roses that are damaged or out of range count as none, and are set aside by the next win" {
  damaged = each(
    `{"best":{"opener":4}}`,
    `{"best":{"opener":-1}}`,
    `{"best":{"opener":1.5}}`,
    `{"best":{"opener":99999999999999999999}}`,
    `{"best":{"opener":"3"}}`,
    `{"best":[3]}`,
    `{"best":{"opener":3`,
    "null",
  )
  tab = come_back_with(damaged)
  expect first_three(tab) == [0, 0, 0] and tab.texts(css("h2")) == ["The Curtain-Raiser"]
  expect tab.stored(:local, "roses") == damaged
  player.answer(tab, player.study(tab, 2))
  tab.reload()
  expect first_three(tab) == [3, 0, 0]
  expect tab.stored(:local, "roses.unread") == damaged
}

test "one act's damaged roses don't cost another act's" {
  damaged = `{"best":{"opener":4,"mime":1}}`
  tab = come_back_with(damaged)
  expect first_three(tab) == [0, 0, 1] and tab.stored(:local, "roses") == damaged
  player.answer(tab, player.study(tab, 2))
  tab.reload()
  expect first_three(tab) == [3, 0, 1]
  expect tab.stored(:local, "roses.replaced") == damaged
}

test "text that names an act twice is unreadable, though a count that's out of range costs just its act" {
  (damaged, waltz, set_aside) = each(
    (`{"best":{"opener":1,"opener":3,"waltz":3}}`, 0, "roses.unread"),
    (`{"best":{"opener":9,"waltz":3}}`, 3, "roses.replaced"),
  )
  tab = come_back_with(damaged)
  expect first_three(tab) == [0, waltz, 0]
  player.answer(tab, player.study(tab, 2))
  tab.reload()
  expect first_three(tab) == [3, waltz, 0] and tab.stored(:local, set_aside) == damaged
}

test "a name that's given twice makes the text unreadable, wherever it is" {
  (before, after) = each(
    (`{"best":{"waltz":3,`, `}}`),
    (`{"best":{"waltz":3,"mime":{`, `}}}`),
    (`{"best":{"waltz":3},`, `}`),
    (`{"best":{"waltz":3},"notes":[{`, `}]}`),
  )
  for first in [`"opener":1`, `"opener":3`, `"opener":9`] {
    expect Bouquet.from_saved(before + first + after)?.roses_for(:waltz) == 3
    for second in [`"opener":3`, `"\u006fpener":3`] {
      expect Bouquet.from_saved(before + first + "," + second + after) is none
    }
  }
}

test "every sound entry is read, whichever other is damaged and however" {
  spoiled = Act.all[each(0..8)]
  for damage in ["4", "-1", "1.5", "99999999999999999999", `"3"`, "null", "true", "[2]", `{}`] {
    won = Act.all.map(act => if act == spoiled { 0 } else { 1 + Int(act) % 3 })
    entries = Act.all.map(
      act => "\"{act.name}\":" + if act == spoiled { Text(damage) } else { "{won[Int(act)]}" }
    )
    kept = Bouquet.from_saved(`{"best":{` + entries.join(",") + `}}`) else panic("nothing was read")
    expect Act.all.map(act => Int(kept.roses_for(act))) == won
  }
}

test "two windows that play at once both keep their roses" {
  (left, right) = (player.take_a_seat(), player.take_a_seat())
  player.choose_ticket(right, 2)
  (opener, waltz) = (player.study(left, 2), player.study(right, 3))
  player.answer(left, opener)
  player.answer(right, waltz)
  expect first_three(left) == [3, 3, 0]
}

test "a win keeps the roses that another window saved a moment before" {
  tab = player.take_a_seat()
  throws = player.study(tab, 2)
  tab.store(:local, "roses", `{"best":{"waltz":2}}`, is_heard: false)
  player.answer(tab, throws)
  tab.reload()
  expect first_three(tab) == [3, 2, 0]
}

test "an encore that goes worse doesn't cost the roses already won" {
  tab = come_back_with(`{"best":{"opener":3}}`)
  player.choose_ticket(tab, 1)
  throws = player.study(tab, 2)
  for button in ["Send Wilf on", "Try again"] { tab.click(button) }
  player.answer(tab, throws)
  expect tab.texts(css(".prize")) == ["You win 2 roses."] and first_three(tab) == [3, 0, 0]
}

test "after a failed save and another window's win, the next win is saved" {
  tab = player.take_a_seat()
  tab.set_storage_full(true)
  player.answer(tab, player.study(tab, 2))
  tab.set_storage_full(false)
  tab.store(:local, "roses", `{"best":{"mime":2}}`)
  tab.click("Next act")
  player.answer(tab, player.study(tab, 3))
  tab.reload()
  expect first_three(tab) == [3, 3, 2]
}

test "a win that has room saves each act's best from any window, whatever came before" {
  (was_full, is_heard, is_damaged) = (each(true, false), each(true, false), each(false, true))
  tab = come_back_with(`{"best":{"waltz":1}}`)
  tab.set_storage_full(was_full)
  player.answer(tab, player.study(tab, 2))
  tab.set_storage_full(false)

  // Another window wins one rose in act I, which counts only if ours weren't saved, and two in II.
  opener = if was_full { `"opener":1` } else { `"opener":3` }
  theirs = `{"best":{"waltz":2,` + opener + if is_damaged { `,"finale":9}}` } else { `}}` }
  tab.store(:local, "roses", theirs, is_heard: is_heard)
  player.choose_ticket(tab, 3)
  player.answer(tab, player.study(tab, 3))
  tab.reload()
  expect first_three(tab) == [3, 2, 3]
}

test "a win that can't be saved counts and says so, and the next win with room saves both" {
  tab = player.take_a_seat()
  tab.set_storage_full(true)
  player.answer(tab, player.study(tab, 2))
  expect tab.is_visible("Bravo!") and first_three(tab) == [3, 0, 0]
  expect tab.is_visible("You win 3 roses.") and alerts(tab) == [warning]
  tab.set_storage_full(false)
  tab.click("Next act")
  player.answer(tab, player.study(tab, 3))
  expect tab.is_visible("Bravo!") and alerts(tab) == []
  tab.reload()
  expect first_three(tab) == [3, 3, 0]
}

test "a win that adds nothing to the kept roses has no warning, even with the store full" {
  tab = player.take_a_seat()
  player.answer(tab, player.study(tab, 2))
  expect tab.is_visible("Bravo!") and alerts(tab) == []
  tab.set_storage_full(true)
  tab.click("Encore")
  throws = player.study(tab, 2)
  for button in ["Peek (costs a rose)", "I’ve got it"] { tab.click(button) }
  player.answer(tab, throws)
  expect tab.is_visible("You win 2 roses.") and alerts(tab) == []
}

test "with the store full, a win warns of just its own save, and an act that isn't won of none" {
  tab = player.take_a_seat()
  tab.set_storage_full(true)
  player.answer(tab, player.study(tab, 2))
  expect alerts(tab) == [warning]
  player.choose_ticket(tab, player.tour_ticket)
  tourist.win(tab)
  expect alerts(tab) == ["The tour couldn’t be saved, so a reload may lose it."]
  player.choose_ticket(tab, 2)
  expect alerts(tab) == []
  for button in player.to_the_answer {
    tab.click(button)
    expect alerts(tab) == []
  }
}

// A window that's opened now shows what a reload would.
fn would_a_reload_lose_roses(tab: BrowserTab) -> Bool {
  fresh = player.take_a_seat()
  (shown, kept) = (first_three(tab), first_three(fresh))
  fresh.close()
  [0, 1, 2].any(act => kept[act] < shown[act])
}

test "\"Bravo!\" warns just when a reload would lose roses, whatever the store and other windows do" {
  set_time_limit(120s)
  theirs: List<Text?> = [
    none,
    "null",
    `{"best":{"opener":9,"mime":1}}`,
    `{"best":{"opener":2,"waltz":2}}`,
    `{"best":{"opener":3,"waltz":3,"mime":3}}`,
  ]
  tab = player.take_a_seat()
  var rng = random.new(each(1..=3)), outcomes = Set<Bool>()
  for _ in 0..10 {
    act = 1 + rng.below(3)
    for ticket in [8, act] { player.choose_ticket(tab, ticket) }
    throws = player.study(tab, min(act + 1, 3))
    for _ in 0..rng.below(3) {
      for button in ["Send Wilf on", "Try again"] {
        tab.click(button)
        expect alerts(tab) == []
      }
    }

    if rng.chance(0.3) {
      tab.store(:local, "roses", theirs[rng.below(5)], is_heard: false)
    }

    tab.set_storage_full(rng.chance(0.6))
    player.answer(tab, throws)
    tab.set_storage_full(false)

    // The card is read at the win, and again after another window may have saved.
    for is_later in [false, true] {
      if is_later and rng.chance(0.5) { tab.store(:local, "roses", theirs[rng.below(5)]) }
      would_lose = would_a_reload_lose_roses(tab)
      expect tab.is_visible("Bravo!") and alerts(tab) == if would_lose { [warning] } else { [] }
      outcomes.add(would_lose)
    }
  }

  expect outcomes.size == 2
}
