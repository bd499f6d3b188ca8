# Call the Juggler's Throws

A memory game in a music hall. Madame Parabola juggles whatever the audience tosses up, in a
repeating pattern. The curtain drops, and you set a row of arcs to the heights that you remember.
Then Wilf, her understudy, juggles your answer beside her, and collides, drops things or grabs at
the air wherever it fails.

It's a page of HTML and SVG, written in Stet. Stet's pages are experimental, and this one has only
been tried in Chromium.

    stet run --watch    # serves the page, and prints its address (needs Node 22.15 or later)
    stet test           # runs the tests
    stet prove          # proves the claims
    stet release        # writes the site to site/dist

## How to play

A throw's number, from 1 to 7, is how many beats pass before that object is thrown again, and the
throw peaks on the line that has its number. A 0 is an empty hand.

- Press **Start the act**, and watch until the curtain drops or you've got it.
- Drag the arcs, or use the arrow keys, or type the digits. Then **Send Wilf on**.
- A right answer wins three roses. Each peek or miss costs one, though never the last, and being
  told the answer wins none. The browser keeps each act's best. A round in progress is lost on a
  reload, or when you choose another act.
- The eight acts can be played in any order, and an **Encore** makes up another pattern. She calls
  out her throws at first, then only leaves trails, and in two acts gives no help at all.
- In **Rehearsal**, Wilf tries any row of up to five throws.
- Pause, slow motion and the band, which plays a note for each height, cost nothing.

## The rules, and how they're checked

These are proved, for every input:

- **No two throws of a generated pattern land on the same beat,** however long it loops, and none
  lands on an empty hand's beat (pattern.stet).
- **Its throws average exactly the number of objects.** That's both the number that the act bills
  and the number in the air as the loop comes round (pattern.stet, acts.stet, round.stet).
- **An answer is accepted if it's the same loop from any starting point, and otherwise it isn't**
  (loops.stet, round.stet).
- When such a pattern is played out beat by beat, nothing collides or falls. No performance gains
  or loses an object, and each throw that's made has the height that its row gives
  (performance.stet).
- Adding an act's roses keeps the better score, and lowers no other act's (bouquet.stet).

These are only tested:

- That a pattern takes in all of its objects and never leaves a hand wanting one, and that any other
  row gets Wilf into trouble. The tests try every row of up to five throws, with three to five objects.
- That a pattern keeps to its act's heights, isn't a shorter loop repeated, and isn't the one just seen.
- All that's drawn and said. The page tests learn a pattern by following the objects on the screen,
  and play all eight acts that way. They read back the arcs, lines, trails, chart, verdicts and roses.
- What peeks and misses cost, and saving the roses, also from two windows.

The band's notes and the words for a screen reader are tested as data, but nobody has listened to them.

## The code

It's all in site/src.

| Part | Files |
|-|-|
| The rules, with no vars or views | pattern, loops, acts, props, round, bouquet, performance, trouble, critic |
| Movement, also with none | performer, motion, exclamations |
| The state | show, rehearsal, tempo, winnings, band |
| The stage | stage, scenery, juggler, figures, prop_art, roses |
| The cards and controls | app, program, controls, playbill, recall, verdict, rehearsal_card, arcs, timeline, actions, gazette |

A pattern begins as level throws, such as 3 3 3, and is shuffled by having pairs of throws trade
landings. Each trade keeps both of a pattern's rules, so an impossible one is never made.

The page uses Stet's look, icons, tabs, dialog and tooltips. It leaves out widgets/shortcuts, since
its only keys belong to the arc that has the focus, widgets/range_slider, since each arc needs just
one thumb, and widgets/toasts, since a verdict should stay until the player moves on.
