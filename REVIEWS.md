# Reviews

## 2027-01-08, at 19e6a07: no bug found

I read the rules, the state and the cards, and drove the built page in Chromium.

- **Random play against a separate model:** 3,215 rounds in two windows, with 51 reloads, 1,059 loops
  told, 895 brought back and 105 tours won. Every deal could be juggled and suited its act or town.
  Every loop came back when the model said, and the verdicts, chances and celebrations all agreed.
- **Every Rehearsal row of up to four throws** (4,680), against a plain model of the trouble, its beat
  and its objects. A town's look showed 47 beats.
- **Doing it twice:** double clicks through a town and an act, Enter held for up to two seconds, the
  arrow keys across waiting rounds, and leaving mid-look and coming Back after another window's miss.
- **Saves:** thirteen damaged tours, a store that was really full, and a browser that blocks storage.
- **The celebration,** in pictures on a desktop and at three phone sizes, one with less motion. It
  hides neither juggler nor placard, and nothing on the stage moves in a pause.

Not tried: a screen reader, the band's sound, a real phone, another browser, or two presses within
milliseconds.

### For the owner to decide

README.md gives each of these as a rule or a limit, so none is counted as a bug. I saw all three.

1. **Should a brought-back loop be spent if its round is never started?** In act VII, be told a loop,
   press "Encore", win, and press "Encore" again, which brings it back. Before starting, go to
   Rehearsal and return. By mouse, the loop is still there. By the arrow keys, which pass through
   act VIII, it's gone, and later encores don't bring it back. The player never saw it, and isn't told.
2. **Should a listed loop come back after it's been won?** Be told 5 3 1 in act II, and choose tickets
   until act II happens to deal it again. Win it. "Next act" passes it over, though the ticket holds a
   loop back only from the verdict that told it. The "Encore" after that deals it a third time.
3. **Should a reload undo a lost tour when the store is full?** Win town 1, fill the store, and miss
   three times in town 2. The tour is over, and the card says that it couldn't be saved. A reload
   goes back to town 1's "Bravo!", with three chances. The ticket lets the limits on saving stand.

## 2027-01-08, at 67a4e15: a second look, and no bug found

I drove the release build in Chromium, and looked where the review above didn't.

- **Setting the arcs by mouse and emulated touch:** 840 random taps and drags, on three, five and seven
  arcs at four widths. All but one were right (question 2). Also a slanted drag, a drag past the
  foot, and turning the phone mid-answer.
- **Long answers in a town:** 2,824 wrong rows of five to seven throws, for three to five objects,
  against a separate model. The headline, beat and objects agreed, and the chart marked the trouble,
  even as late as beat 29. In five Rehearsal patterns, each throw was drawn peaking on its line.
- **The shuffler:** 10,000 deals for each act. Each act has as many loops as a brute-force count gives,
  and they come up about evenly.
- **Screens and settings:** an act and a town at eleven sizes, down to 320 by 200, with phones on their
  sides. The whole stage was in view for every look. Also dark mode, high contrast and large text.
- **Sound and keys:** an act by keyboard, with its accessibility tree and the notes that the band
  scheduled. The notes follow the throws, and none plays behind the curtain.
- **Time:** a look waits in a hidden or frozen tab, and lasts about as long with the processor slowed
  twentyfold. An hour on a verdict, by a quickened clock, added no nodes and under 0.2 MB.
- **Saves:** eleven odd or damaged sets of roses, a win with a full store, and clearing the store
  mid-town with two windows open.

Not tried: a real screen reader, listening to the band, a real phone, or another browser.

### For the owner to decide

I saw each of these. The three questions above are still open.

1. **Should an act say when its roses couldn't be saved?** Fill the store, and win act I. The card says
   "You win 3 roses." and the ticket shows them, but after a reload it has none. The Tour warns of a
   failed save, and an act doesn't. README.md says only that the browser keeps each act's best.
2. **Should a tap near an arc's edge be able to move its neighbor?** By touch at 360 by 740, set a town's
   arcs to 7 1 4 3 6. Tap the fourth arc at height 2, just under its knob and 8 pixels inside its right
   edge. The row becomes 7 1 4 3 2, where 7 1 4 2 6 was meant. It happens only a rung above or below a
   knob, and near an edge. The card asks for a drag, and drags were always right.
3. **Should the countdown show in high contrast?** With forced colors and a dark scheme, "Until the
   curtain drops" has no bar under it, so the curtain drops without warning.
4. **Should the Gazette ignore a stray press, as the cards do?** At 1280 by 800, a double click on "Read
   the review" opens it and shuts it again. Nothing is lost.
5. **Does a name given twice count as "still JSON"?** With the roses saved as
   `{"best":{"opener":1,"opener":3,"waltz":3}}`, act II loses its roses too, though README.md says that
   the other acts keep theirs. The page never writes such text, and the next win sets it aside under
   "roses.unread".

I also tried the limit on two presses at once, which the ticket lets stand. With a wrong answer sent in
one window and a peek within 2 ms in another, the peek undid the miss in 6 tries of 20. One chance was
spent, and the arcs were open again. At 10 ms apart or more, it never did in 20 tries.

The owner has since settled all eight questions, and README.md has the rules. The Gazette stays as it is.
