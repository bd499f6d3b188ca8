# Reviews

## 2027-01-08, at 19e6a07: no bug found

I read the rules, the state and the cards, and drove the built page in Chromium.

- **Random play against a separate model:** 3,215 rounds in two windows, with 51 reloads, 1,059 loops
  told, 895 brought back and 105 tours won. Every deal could be juggled and suited its act or town.
  Every loop came back when the model said, and the verdicts, chances and celebrations all agreed.
- **Every Rehearsal row of up to four throws** (4,680), against a plain model of the trouble, its beat
  and its objects. A town's look showed 47 beats.
- **Doing it twice:** double clicks through a town and an act, Enter held for up to two seconds, the
  arrow keys across waiting rounds, and leaving mid-look and coming Back after another window's miss.
- **Saves:** thirteen damaged tours, a store that was really full, and a browser that blocks storage.
- **The celebration,** in pictures on a desktop and at three phone sizes, one with less motion. It
  hides neither juggler nor placard, and nothing on the stage moves in a pause.

Not tried: a screen reader, the band's sound, a real phone, another browser, or two presses within
milliseconds.

### For the owner to decide

README.md gives each of these as a rule or a limit, so none is counted as a bug. I saw all three.

1. **Should a brought-back loop be spent if its round is never started?** In act VII, be told a loop,
   press "Encore", win, and press "Encore" again, which brings it back. Before starting, go to
   Rehearsal and return. By mouse, the loop is still there. By the arrow keys, which pass through
   act VIII, it's gone, and later encores don't bring it back. The player never saw it, and isn't told.
2. **Should a listed loop come back after it's been won?** Be told 5 3 1 in act II, and choose tickets
   until act II happens to deal it again. Win it. "Next act" passes it over, though the ticket holds a
   loop back only from the verdict that told it. The "Encore" after that deals it a third time.
3. **Should a reload undo a lost tour when the store is full?** Win town 1, fill the store, and miss
   three times in town 2. The tour is over, and the card says that it couldn't be saved. A reload
   goes back to town 1's "Bravo!", with three chances. The ticket lets the limits on saving stand.
