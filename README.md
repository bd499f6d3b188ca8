# Call the Juggler's Throws

A memory game in a music hall. Madame Parabola juggles whatever the audience tosses up, in a
repeating pattern. The curtain drops, and you set a row of arcs to the heights that you remember.
Then Wilf, her understudy, juggles your answer beside her, and collides, drops things or grabs at
the air wherever it fails.

It's a page of HTML and SVG, written in Stet. Stet's pages are experimental, and this one has only
been tried in Chromium.

    stet run --watch    # serves the page, and prints its address (needs Node 22.15 or later)
    stet test           # runs the tests, and with --scripts the check of forced colors too
    stet prove          # proves the claims
    stet release        # writes the site to site/dist

## How to play

A throw's number, from 1 to 7, is how many beats pass before that object is thrown again, and the
throw peaks on the line that has its number. A 0 is an empty hand.

- Press **Start the act**, and watch until the curtain drops or you've got it.
- Drag the arcs, or use the arrow keys, or type the digits. Then **Send Wilf on**.
- A tap sets the arc that it lands in, to the height that it lands on. A tap or a drag changes only
  the arc on which it began, so one that begins just outside the arcs changes none. Setting a
  height doesn't shift the arcs on the screen.
- Wilf never fakes a drop. He keeps up a wrong row that can be juggled, and one that needs more
  objects leaves him empty-handed. Both count as misses.
- At a "Bravo!", she starts from the throw that Wilf starts from, so that they move as one. Her
  placard keeps the story's order, and its light starts at that throw. After a miss, she starts from
  her own first throw.
- A right answer wins three roses. Each peek or miss costs one, though never the last, and being
  told the answer wins none. The browser keeps each act's best.
- An act's "Bravo!" warns that a reload may lose the roses just when some ticket shows more than the
  browser has kept. Play goes on, and the next win that can be saved keeps them all.
- An act's round in progress waits while you visit another act or Rehearsal, but is lost on a reload.
  An unstarted round is dropped when you choose another act, unless its loop was brought back.
- An act whose saved roses are damaged or out of range starts again with none, and the others keep
  theirs, as long as the text can be read. It can't if it isn't JSON, gives a name twice, has half
  of a surrogate pair or nests over 100 levels deep, and then no act has any. The next win sets the
  old text aside, under "roses.replaced", or under "roses.unread" if none of it could be read.
- The eight acts can be played in any order, and an **Encore** deals another pattern. She calls
  out her throws at first, then only leaves trails, and in two acts gives no help at all.
- Act I has just two loops, so its encores take them in turn. It's the lesson, and she calls them out
  anyway.
- A ticket's unwon roses are drawn in outline. On a phone, the tickets take two rows.
- With forced colors, dark or light, the countdown's bar and a won town's dot are filled in the color
  of the text.
- In **Rehearsal**, Wilf tries any row of up to five throws.
- Pause, slow motion and the band, which plays a note for each height, cost nothing.
- Pause leaves the stage in view. It's how a learner studies a throw. Nothing on a paused stage
  moves: the roses and the audience wait too, and the curtain goes up or down without sliding.
- The page opens paused for someone who has asked for less motion. A pause ends on five presses, and
  on nothing else: **Pause** itself, **Start the act**, a peek, **Send Wilf on**, and **Let him
  juggle**, which Rehearsal has just while the page is paused. A reload doesn't keep a pause.
- If you change the row in Rehearsal while paused, the arcs, placard, chart and verdict show it at
  once, and Wilf starts it from its beginning when the pause ends.

## The Tour

The tenth ticket is twelve towns, played in order on three chances.

| Towns | Objects | Loop's length | Heights | Help |
|-|-|-|-|-|
| 1–3 | 3 | 2–3 | 1–6 | trails |
| 4–6 | 3 | 3–5 | 0–7 | trails |
| 7–9 | 4 | 4–6 | 0–7 | trails |
| 10–12 | 5 | 5–7 | 0–7 | none |

- No pattern is a shorter loop repeated, and no loop is dealt twice in one tour.
- The loop's length is a secret until the verdict. Every look lasts 47 beats from her first, unless
  you end it.
- The answer starts as three arcs, level at the number of objects, and a throw is added at that
  height too. It may have one to seven throws. It wins if it's her loop from any starting point,
  written once or several whole times.
- A peek costs a chance, and isn't offered on the last. Each round takes one answer. A miss costs a
  chance and tells her pattern, and **Play it again** deals a fresh one in that town.
- Winning town 3, 6 or 9 gives a chance back at its verdict, up to three. The tour ends when no
  chance is left or town 12 is won, and only then is there a **New tour**.
- Winning town 12 has a closing line of its own, and a celebration behind the jugglers. It keeps
  still during a pause, and someone who has asked for less motion gets just its still parts.
- The ticket shows the most towns won in any one tour. The Tour never changes the roses or the Gazette.
- A tour waits while you visit other tickets, even partway through a look. It survives a reload,
  which ends a look.
- Two windows share one tour, arcs and all. A look shows only in the window that took it, and the
  other has the curtain down. A press on a card that's out of date only brings the card up to date.
- A damaged saved tour starts afresh. The roses and the ticket's number are saved apart from it.
- If the browser can't save, the tour plays on in that window, and the card says so. If a look or an
  answer can't be saved, an older save of that round is erased, since a reload would give it again.
  That tour then lasts only as long as its window, unless a later save works.
- A saved verdict isn't erased. So after a failed save, a reload may go back to the last saved verdict,
  with the chances that it had, even if the tour has since been lost.

## Loops that come back

A loop that you were told comes back for another go. Nothing on the page says that it's an old one.

- **Tell me the answer** in an act, or a miss in a town, puts her loop on a list. One that's already
  there keeps its place. The list belongs to the window in which you pressed, and a reload empties it.
- When **Encore**, **Next act**, **Next town**, **Play it again** or **New tour** deals a round, it
  brings back the oldest listed loop that it can, and takes it off the list. The others wait. If none
  can come back, it makes up a pattern.
- A loop suits any act or town that has its number of objects, and allows its length and heights.
- None of those five deals the loop of the verdict on which it's pressed, even by making it up. So a
  loop never comes straight back, and no loop is dealt twice in one tour. A loop that's passed over
  for either reason keeps its place.
- Choosing a ticket never draws on the list, and nor does a **Next act** that picks up a waiting
  round. If a ticket happens to make up a listed loop, that loop stays listed, even if you win.
- She may start anywhere in the loop, and the objects are drawn afresh. The round is shown, judged
  and scored like any other, and a town's is saved like any other.
- An act's round with a loop brought back waits for you even if you haven't started it. Its ticket or
  **Next act** picks it up, just as they do a round in progress, and a reload loses it. Picking up
  isn't a deal, so the round keeps its loop even if you've just played the same one in another act.

## The rules, and how they're checked

### What's proved

The rules below are proved for every input, with three limits:

- The proofs cover the rules, and not the page. That the page gives a rule the right values, and draws
  what it returns, is only tested.
- They don't rule out a panic. Some rules hold because they're checked on every deal: that a loop is
  a fresh one, that it isn't a shorter loop repeated, and that one which is brought back suits its act
  or town. The shuffler would panic after 200 failed tries.
- The claims and the code share one definition of what a town allows, of a shorter loop repeated, and
  of when a tour is over. Only the tests would catch a slip in one of those.

Every pattern, whether made up, brought back or read from a save (pattern.stet, acts.stet, round.stet,
towns.stet, tour.stet):

- **No two of its throws land on the same beat,** however long it loops, and none lands on an empty
  hand's beat.
- **Its throws average exactly the number of objects.** That's both the number that its act or town
  bills and the number in the air.
- It keeps to its act's or town's length and heights, and isn't a shorter loop repeated.
- It's fresh: going on from a verdict never deals that verdict's loop, and **no loop is dealt twice in
  one tour.**

The juggling (performance.stet, performer.stet, trouble.stet):

- **A pattern takes in all of its objects and makes every throw,** so nothing collides or falls, and
  no hand is left wanting. The same goes for her warm-up.
- **Wilf gets into trouble just when his row isn't a pattern for the objects that he has.** In
  Rehearsal he has as many as the row averages, rounded up, so he fails just when it can't be juggled.
- **A collision involves every object that reaches the hand on its beat, once each, and no others.**
  Picking the collision to tell, and putting it into words, are only tested.
- Nobody gains or loses an object, even on starting over. Each throw has the height that its row gives,
  and a beat changes only the objects that reach a hand on it.
- Beside a right answer, she makes the same throw as Wilf on every beat. Beside a wrong one, she
  juggles her own row.

Answers (loops.stet, round.stet, tour.stet, critic.stet):

- **An answer wins an act just when it's her loop, from any starting point.**
- **An answer wins a town just when, looped forever, it makes her throws from some point on.**
- The verdict is "Bravo!" just for a right answer, and "A fine trick" just for a wrong one that Wilf
  can keep up.

An act (acts.stet, round.stet, bouquet.stet):

- The arcs start level, and that's never the answer.
- The prize starts at three roses. Each peek or miss costs one, though never the last, and nothing
  else changes it.
- A round keeps its pattern. Once it's solved, or its answer is told, it never changes again.
- Adding an act's roses keeps the better score, and changes no other act's.
- She has seven beats to take in the objects, and then time for at least five loops. She calls out her
  throws just in acts I and II, and gives no help just in VI and VIII.

The Tour (tour.stet). That these last through a reload or a second window is only tested.

- **Every look but a round's first costs a chance, and a round takes just one answer.** A peek is
  allowed just when more than one chance is left.
- A tour starts with three chances. A miss costs one, and only winning town 3, 6 or 9 gives one back.
- Only a win moves a tour on, and a tour that's over never changes.

Loops that come back (prompt_book.stet, round.stet, tour.stet):

- **The list gives back only a loop that was put on it, and at most once for each time.**
- It starts empty, and never has a loop twice, even from two starting points. A new loop goes last,
  and a listed one keeps its place.
- Of the loops that a round asks for, the list gives back the oldest, and the others keep their order.
  That a round asks for every loop that it could take is only tested.
- **A round that's given a loop from the list has that loop, and keeps the same rules as any other.**
  It starts with three roses in an act, or with the tour's chances in a town.
- An act's new round is marked to wait just if its loop was brought back, and stays marked until it's
  over. That the page keeps a marked round, and picks it up, is only tested.

A few things are proved of the page itself, about which of its moves may do what (app.stet, show.stet,
touring.stet, trunk.stet). Which button makes which move is only tested.

- Nothing is saved except by sending Wilf on in an act, or by the Tour, which never writes to the roses.
- Apart from the switch, only starting an act, peeking, sending Wilf on and letting him juggle can ask
  to end a pause. The first three always ask, if they go ahead. That a pause ends in no other way is
  only tested.
- Only giving up in an act, or answering in a town, can list a loop. That a town lists it just for a
  miss is only tested. Only going on from a verdict can take a loop off the list.
- In a town, the page checks for another window's moves before a look, an answer or a change to the
  list. After a look or an answer, it tries to save.

### What's only tested

- That she juggles the round's pattern and Wilf juggles the answer, both with the act's objects.
  That's checked after every event of the page tests (show.stet).
- That the shuffler finds a fresh pattern for every act.
- That a round in progress waits as it was left, whether by mouse or keyboard, and that coming back
  to a lowered curtain shows nothing of the act.
- That a pause ends on its five presses and no others. The tests find the buttons on each kind of
  card, and press each one while paused. They try the tickets, switches and arcs too.
- That "Let him juggle" fits the card, doesn't shift the arcs, and leaves the focus at the card's foot.
- That a collision's story names just the objects that collide, in the order in which they were
  offered. That's compared with a plain model, for every row of up to five throws.
- That a tap or a drag sets just the arc on which it began. That's tried by emulated touch, at points
  drawn near the arcs' edges and knobs, and not on a real phone.
- That setting a height doesn't shift the arcs, at five sizes of screen.
- That a card's buttons and arcs ignore a stray press just as they appear.
- Which trouble a verdict names, with its beat and objects, and how near it says that a miss came.
- All that's drawn and said. The page tests learn a pattern by following the objects on the screen,
  and play all eight acts that way. They read back the arcs, lines, trails, chart, verdicts and roses.
- That the page gives each act its help and its time, and that her warm-up's throws are level.
- That after a miss, her placard hides both her numbers and their colors, and she leaves trails only
  if the act gives help.
- That only a right answer is awarded its roses, and saving them, also from two windows, when the
  browser has no room, and when what was saved is damaged, out of range or gives a name twice.
- That "Bravo!" warns just when a reload would lose roses. That's compared with what a fresh window
  shows, as the store fills and other windows save.
- That the towns match the Tour's table, that each of a town's lengths comes up, and that the shuffler
  finds a fresh loop. A page test wins all twelve towns by eye.
- That making her throws comes to the same as writing her loop once or several whole times. That's
  tried for three loops, against every row of up to four throws.
- That a look lasts 47 beats, and that the page reads the same for a loop of two as for one of three.
- That a tour ends just when no chance is left or town 12 is won.
- That the Tour's page shows her pattern only in a look or at a verdict, and keeps the most towns won.
- Saving a tour: over a reload, from two windows, when the browser has no room, and when it's damaged.
  A browser has no lock on its storage, so presses in two windows within a few milliseconds of each
  other could both go ahead.
- That the page lists just the loops that were told, in the window that pressed and until a reload,
  that each of the five buttons brings one back, and that its card reads as any other.
- That a loop which is brought back in an act is there to play, whichever tickets come first.
- That a listed loop which suits is passed over only if it was just played, or was already dealt in
  that tour, and that it can come back from any of its throws.
- That just a tour with twelve wins gets the closing line and the celebration, which is drawn behind
  the jugglers, shows on a phone and keeps still during a pause.
- That a town can be played by keyboard, and that seven arcs and two full placards fit a phone. How
  plain the unwon roses are was only checked in pictures.
- That the countdown, the towns' dots, the chances, the roses, the chosen ticket and a switch show
  their state with forced colors. test/forced_colors.mjs reads their pixels in both schemes.

The band's notes and the words for a screen reader are tested as data, but nobody has listened to them.
A test's browser skips CSS animations, so the tests see only that a paused stage has the class which
stops them. That the curtain, roses and audience then keep still was checked by hand in Chromium.

## The code

It's all in site/src, apart from the script in test/.

| Part | Files |
|-|-|
| The rules, with no vars or views | pattern, loops, acts, props, round, towns, tour, prompt_book, bouquet, performance, trouble, critic |
| Movement, also with none | performer, motion, exclamations |
| The lemmas behind the longer proofs | proofs/pattern, proofs/loops, proofs/offerings, proofs/performance |
| The state | lobby, show, rehearsal, touring, prompter, tempo, winnings, trunk, band |
| The stage | stage, scenery, juggler, figures, prop_art, roses, celebration |
| The cards and controls | app, program, controls, playbill, recall, verdict, rehearsal_card, tour_card, arcs, timeline, actions, gazette |

A pattern begins as level throws, such as 3 3 3, and is shuffled by having pairs of throws trade
landings. Each trade keeps both of a pattern's rules, so an impossible one is never made.

The page uses Stet's look, icons, tabs, dialog and tooltips. It leaves out widgets/shortcuts, since
its only keys belong to the arc that has the focus, widgets/range_slider, since each arc needs just
one thumb, and widgets/toasts, since a verdict should stay until the player moves on.
