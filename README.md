# Call the Juggler's Throws

A memory game in a music hall. Madame Parabola juggles whatever the audience tosses up, in a
repeating pattern. The curtain drops, and you set a row of arcs to the heights that you remember.
Then Wilf, her understudy, juggles your answer beside her, and collides, drops things or grabs at
the air wherever it fails.

It's a page of HTML and SVG, written in Stet. Stet's pages are experimental, and this one has only
been tried in Chromium.

    stet run --watch    # serves the page, and prints its address (needs Node 22.15 or later)
    stet test           # runs the tests
    stet prove          # proves the claims
    stet release        # writes the site to site/dist

## How to play

A throw's number, from 1 to 7, is how many beats pass before that object is thrown again, and the
throw peaks on the line that has its number. A 0 is an empty hand.

- Press **Start the act**, and watch until the curtain drops or you've got it.
- Drag the arcs, or use the arrow keys, or type the digits. Then **Send Wilf on**.
- Wilf never fakes a drop. He keeps up a wrong row that can be juggled, and one that needs more
  objects leaves him empty-handed. Both count as misses.
- At a "Bravo!", she starts from the throw that Wilf starts from, so that they move as one. Her
  placard keeps the story's order, and its light starts at that throw. After a miss, she starts from
  her own first throw.
- A right answer wins three roses. Each peek or miss costs one, though never the last, and being
  told the answer wins none. The browser keeps each act's best.
- An act's round in progress waits while you visit another act or Rehearsal, but is lost on a reload.
- An act whose saved roses are damaged or out of range starts again with none, and the others keep
  theirs, as long as the text is still JSON. The next win sets the old text aside, under
  "roses.replaced", or under "roses.unread" if none of it could be read.
- The eight acts can be played in any order, and an **Encore** deals another pattern. She calls
  out her throws at first, then only leaves trails, and in two acts gives no help at all.
- Act I has just two loops, so its encores take them in turn. It's the lesson, and she calls them out
  anyway.
- A ticket's unwon roses are drawn in outline. On a phone, the tickets take two rows.
- In **Rehearsal**, Wilf tries any row of up to five throws.
- Pause, slow motion and the band, which plays a note for each height, cost nothing.
- Pause leaves the stage in view. It's how a learner studies a throw. Nothing on a paused stage
  moves: the roses and the audience wait too, and the curtain goes up or down without sliding.
- The page opens paused for someone who has asked for less motion. A pause ends on five presses, and
  on nothing else: **Pause** itself, **Start the act**, a peek, **Send Wilf on**, and **Let him
  juggle**, which Rehearsal has just while the page is paused. A reload doesn't keep a pause.
- If you change the row in Rehearsal while paused, the arcs, placard, chart and verdict show it at
  once, and Wilf starts it from its beginning when the pause ends.

## The Tour

The tenth ticket is twelve towns, played in order on three chances.

| Towns | Objects | Loop's length | Heights | Help |
|-|-|-|-|-|
| 1–3 | 3 | 2–3 | 1–6 | trails |
| 4–6 | 3 | 3–5 | 0–7 | trails |
| 7–9 | 4 | 4–6 | 0–7 | trails |
| 10–12 | 5 | 5–7 | 0–7 | none |

- No pattern is a shorter loop repeated, and no loop is dealt twice in one tour.
- The loop's length is a secret until the verdict. Every look lasts 47 beats from her first, unless
  you end it.
- The answer starts as three arcs, level at the number of objects, and a throw is added at that
  height too. It may have one to seven throws. It wins if it's her loop from any starting point,
  written once or several whole times.
- A peek costs a chance, and isn't offered on the last. Each round takes one answer. A miss costs a
  chance and tells her pattern, and **Play it again** deals a fresh one in that town.
- Winning town 3, 6 or 9 gives a chance back at its verdict, up to three. The tour ends when no
  chance is left or town 12 is won, and only then is there a **New tour**.
- Winning town 12 has a closing line of its own, and a celebration behind the jugglers. It keeps
  still during a pause, and someone who has asked for less motion gets just its still parts.
- The ticket shows the most towns won in any one tour. The Tour never changes the roses or the Gazette.
- A tour waits while you visit other tickets, even partway through a look. It survives a reload,
  which ends a look.
- Two windows share one tour, arcs and all. A look shows only in the window that took it, and the
  other has the curtain down. A press on a card that's out of date only brings the card up to date.
- A damaged saved tour starts afresh. The roses and the ticket's number are saved apart from it.
- If the browser can't save, the tour plays on in that window, and the card says so. If a look or an
  answer can't be saved, an older save of that round is erased, since a reload would give it again.
  That tour then lasts only as long as its window, unless a later save works.

## Loops that come back

A loop that you were told comes back for another go. Nothing on the page says that it's an old one.

- **Tell me the answer** in an act, or a miss in a town, puts her loop on a list. One that's already
  there keeps its place. The list belongs to the window in which you pressed, and a reload empties it.
- When **Encore**, **Next act**, **Next town**, **Play it again** or **New tour** deals a round, it
  brings back the oldest listed loop that it can, and takes it off the list. The others wait. If none
  can come back, it makes up a pattern.
- A loop suits any act or town that has its number of objects, and allows its length and heights.
- None of those five deals the loop of the verdict on which it's pressed, even by making it up. So a
  loop never comes straight back, and no loop is dealt twice in one tour. A loop that's passed over
  for either reason keeps its place.
- Choosing a ticket never draws on the list, and nor does a **Next act** that picks up a round in
  progress. If a ticket happens to make up a listed loop, that loop stays listed, even if you win.
- She may start anywhere in the loop, and the objects are drawn afresh. The round is shown, judged
  and scored like any other, and a town's is saved like any other. If you leave an act before
  starting it, its round is dropped as usual, and the loop doesn't go back on the list.

## The rules, and how they're checked

These are proved, for every input:

- **No two throws of a generated pattern land on the same beat,** however long it loops, and none
  lands on an empty hand's beat (pattern.stet).
- **Its throws average exactly the number of objects.** That's both the number that the act bills
  and the number in the air as the loop comes round (pattern.stet, acts.stet, round.stet).
- **An answer is accepted if it's the same loop from any starting point, and otherwise it isn't**
  (loops.stet, round.stet).
- **Played out with its objects, a pattern takes them all in and makes every throw,** so nothing
  collides or falls, and no hand is left wanting (performance.stet).
- **Any other row gets Wilf into trouble,** whatever its length, with none to seven objects
  (trouble.stet). The verdict is "Bravo!" just for her loop, and "A fine trick" just for another
  that he can keep up (critic.stet).
- **A collision lists every object that reaches the hand on its beat, once each, and no others**
  (performance.stet). Picking the collision to tell, and putting it into words, are only tested.
- No performance gains or loses an object, even when it starts over. Each throw has the height that
  its row gives, and a beat changes only the objects that reach a hand on it (performance.stet,
  performer.stet).
- A pattern keeps to its act's length and heights. Each act is allowed seven beats to take in the
  objects, and at least five loops after them. The table of acts gives calls to the first two alone,
  and no help to just VI and VIII (acts.stet).
- The arcs start level, and that's never the answer. A pattern isn't a shorter loop repeated, or the
  loop of the round that it follows. The shuffler checks both on every call, and would panic after
  200 stale shuffles. A loop that's brought back is checked for both too (acts.stet, round.stet).
- Her warm-up keeps all of the act's objects going. In Rehearsal, Wilf gets as many objects as the
  row averages, rounded up, and fails just when the row can't be juggled (performer.stet).
- No move in a round changes its pattern or raises its prize. The prize starts at three, each peek
  or miss costs one rose, though never the last, and nothing else costs any. A round that's solved,
  or whose answer was told, never changes again (round.stet). A later round may have the same loop.
- Adding an act's roses keeps the better score, and changes no other act's (bouquet.stet).
- **An answer wins a town just when, looped forever, it makes her throws from some point on,** and
  just then is the verdict "Bravo!" (loops.stet, tour.stet, critic.stet).
- **Every town's pattern keeps the first two rules above, and is new to its tour.** It has its town's
  objects, lengths and heights, and isn't a shorter loop repeated. That holds for a tour that's read
  from a save too. The shuffler checks on every call that a loop is new and isn't a repeat, and would
  panic after 200 stale shuffles (towns.stet, tour.stet).
- **A tour charges a chance for every look but a round's first, and takes one answer to a pattern.**
  It allows a peek just when more than one chance is left. A miss costs a chance, only winning town
  3, 6 or 9 gives one back, only a win moves the tour on, and one that's over never changes
  (tour.stet). That this lasts through a reload or a second window is only tested.
- **The list of told loops gives back only a loop that was put on it, and once for each time.** It
  starts empty and never has a loop twice, even from two starting points. A new loop goes last, and a
  listed one keeps its place. It gives back the oldest that the round can take, or none just if
  there's none, and the others keep their order (prompt_book.stet).
- **A round with a loop brought back has that pattern, and keeps every rule above,** since it's the
  same kind of round as any other, with no record of where its pattern came from. It starts with three
  roses in an act, or with the tour's chances in a town. It's never the loop of the round just played,
  and nor is a new tour's first (round.stet, tour.stet). That the loop suits is checked on every call.
- Beside a right answer, she makes the same throw as Wilf on every beat. Beside a wrong one, she has
  her own row (performer.stet). That they're then drawn alike is only tested.

Those proofs stop at the files that have vars or views. They don't say that the page passes these
rules the right values, or draws what they return. They're about calls that return, so they don't
rule out a panic: indexes, ranges and `require` lines are checked at run time wherever the compiler
can't prove them. The compiler does check that nothing is saved but by sending Wilf on in an act, or
by the Tour's save (app.stet), which is proved to keep to its own two keys (trunk.stet).

It also checks that the call which ends a pause is made only in starting an act, peeking, sending
Wilf on or letting him juggle, and that only the switches can toggle it (app.stet). The first three
are proved always to make that call in an act (show.stet). In a town, a look or an answer is proved to
go ahead only after a check for another window's moves, and then to try a save and make that call
(touring.stet). Which button does which is only tested.

The compiler checks too that a loop is listed only in giving up or in answering a town, and is taken
off the list only in going on from a verdict (app.stet). In a town, that's proved to come after the
check for another window's moves (touring.stet).

These are only tested:

- That she juggles the round's pattern and Wilf juggles the answer, both with the act's objects.
  That's checked after every event of the page tests (show.stet).
- That the shuffler finds a fresh pattern for every act.
- That a round in progress waits as it was left, whether by mouse or keyboard, and that coming back
  to a lowered curtain shows nothing of the act.
- That a pause ends on its five presses and no others. The tests find the buttons on each kind of
  card, and press each one while paused. They try the tickets, switches and arcs too.
- That "Let him juggle" fits the card, doesn't shift the arcs, and leaves the focus at the card's foot.
- That a collision's story names just the objects that collide, in the order in which they were
  offered. That's compared with a plain model, for every row of up to five throws.
- That a card's buttons and arcs ignore a stray press just as they appear.
- Which trouble a verdict names, with its beat and objects, and how near it says that a miss came.
- All that's drawn and said. The page tests learn a pattern by following the objects on the screen,
  and play all eight acts that way. They read back the arcs, lines, trails, chart, verdicts and roses.
- That the page gives each act its help and its time, and that her warm-up's throws are level.
- That after a miss, her placard hides both her numbers and their colors, and she leaves trails only
  if the act gives help.
- That only a right answer is awarded its roses, and saving them, also from two windows, when the
  browser has no room, and when what was saved is damaged or out of range.
- That the towns match the Tour's table, that each of a town's lengths comes up, and that the shuffler
  finds a fresh loop. A page test wins all twelve towns by eye.
- That making her throws comes to the same as writing her loop once or several whole times. That's
  tried for three loops, against every row of up to four throws.
- That a look lasts 47 beats, and that the page reads the same for a loop of two as for one of three.
- That the Tour's page shows her pattern only in a look or at a verdict, and keeps the most towns won.
- Saving a tour: over a reload, from two windows, when the browser has no room, and when it's damaged.
  A browser has no lock on its storage, so presses in two windows within a few milliseconds of each
  other could both go ahead.
- That the page lists just the loops that were told, in the window that pressed and until a reload,
  that each of the five buttons brings one back, and that its card reads as any other.
- That no loop which suits an act or a town is passed over, and that it can start from any throw.
- That just a tour with twelve wins gets the closing line and the celebration, which is drawn behind
  the jugglers, shows on a phone and keeps still during a pause.
- That a town can be played by keyboard, and that seven arcs and two full placards fit a phone. How
  plain the unwon roses are was only checked in pictures.

The band's notes and the words for a screen reader are tested as data, but nobody has listened to them.
A test's browser skips CSS animations, so the tests see only that a paused stage has the class which
stops them. That the curtain, roses and audience then keep still was checked by hand in Chromium.

## The code

It's all in site/src.

| Part | Files |
|-|-|
| The rules, with no vars or views | pattern, loops, acts, props, round, towns, tour, prompt_book, bouquet, performance, trouble, critic |
| Movement, also with none | performer, motion, exclamations |
| The lemmas behind the longer proofs | proofs/pattern, proofs/loops, proofs/offerings, proofs/performance |
| The state | lobby, show, rehearsal, touring, prompter, tempo, winnings, trunk, band |
| The stage | stage, scenery, juggler, figures, prop_art, roses, celebration |
| The cards and controls | app, program, controls, playbill, recall, verdict, rehearsal_card, tour_card, arcs, timeline, actions, gazette |

A pattern begins as level throws, such as 3 3 3, and is shuffled by having pairs of throws trade
landings. Each trade keeps both of a pattern's rules, so an impossible one is never made.

The page uses Stet's look, icons, tabs, dialog and tooltips. It leaves out widgets/shortcuts, since
its only keys belong to the arc that has the focus, widgets/range_slider, since each arc needs just
one thumb, and widgets/toasts, since a verdict should stay until the player moves on.
