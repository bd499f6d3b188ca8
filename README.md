# Call the Juggler's Throws

This is a memory game that teaches you to read juggling as jugglers write it, with a number for each
throw. In a music hall, Madame Parabola juggles whatever the audience tosses up, in a repeating
pattern. The curtain drops, and you set a row of arcs to the heights that you remember. Then Wilf,
her understudy, juggles your answer beside her, and collides, drops things or grabs at the air
wherever it fails.

## Running it

The game is a page of HTML and SVG, written in Stet. Stet's pages are experimental, and this one has
only been tried in Chromium. You need Node 22.15 or later to serve it.

    stet run --watch    # serves the page, and prints its address
    stet test           # runs the tests, and with --scripts the check of forced colors too
    stet prove          # proves the claims
    stet release        # writes the site to site/dist

## How to play

There are ten tickets above the stage. Eight are acts, which you can play in any order. **Rehearsal**
lets you try out rows of your own, and the **Tour** is a harder run through twelve towns.

A throw's number, from 1 to 7, is how many beats pass before that object is thrown again. The throw
peaks on the line that has its number, and a 0 is an empty hand. A round goes like this:

1. Press **Start the act**, and watch for the throws that repeat. The curtain drops when her time is
   up, or when you press **I've got it**.
2. Set an arc to each height, by dragging it, using the arrow keys or typing the digits. You may start
   anywhere in her loop.
3. Press **Send Wilf on**. If he juggles her loop, the card says "Bravo!" and you win up to three
   roses. If he doesn't, you can **Try again** or press **Tell me the answer**.
4. Press **Encore** for another pattern, or go on to the **Next act**.

To get a feel for the numbers, choose **Rehearsal**, click the first arc and type `531`. Wilf keeps it
up, and the card says:

> **That works!** The throws average 3, so it takes 3 objects.

Now type `432`. That averages 3 as well, but all three throws land on the same beat:

> **Collision!** On beat 5, the shoe, the turnip and the teapot come down in the same hand.

## The finer rules

### Acts and verdicts

- She warms up with level throws. In a look, she has seven beats to take in the objects, and then time
  for at least five loops.
- She calls out her throws in acts I and II, and gives no help in VI and VIII. In the others, her
  throws leave trails. Act I is the lesson and has just two loops, so its encores take them in turn.
- No pattern is a shorter loop repeated. The arcs start level, so they never start as the answer.
- A right answer wins three roses. Each peek or miss costs one, though never the last, and being told
  the answer wins none. The browser keeps each act's best.
- Wilf never fakes a drop. He keeps up a wrong row that can be juggled, and one that needs more objects
  leaves him empty-handed. Both count as misses. A collision's story names just the objects that
  collide, in the order in which they were offered.
- At a "Bravo!", she starts from the throw that Wilf starts from, so that they move as one. Her placard
  keeps the story's order, and its light starts at that throw.
- After a miss, she starts from her own first throw. Until you're told the answer, her placard hides
  her numbers and their colors, and she leaves trails only if the act gives help.
- In Rehearsal, Wilf tries any row of up to five throws. He has as many objects as the row averages,
  rounded up.

### The Tour

You play the twelve towns in order, on three chances.

| Towns | Objects | Loop's length | Heights | Help |
|-|-|-|-|-|
| 1–3 | 3 | 2–3 | 1–6 | trails |
| 4–6 | 3 | 3–5 | 0–7 | trails |
| 7–9 | 4 | 4–6 | 0–7 | trails |
| 10–12 | 5 | 5–7 | 0–7 | none |

- Her pattern shows only in a look or at a verdict, and you aren't told its length until the verdict.
  Every look lasts 47 beats from her first, unless you end it.
- The answer starts as three arcs, level at the number of objects, and a throw is added at that height
  too. It may have one to seven throws. It wins if it's her loop from any starting point, written once
  or several whole times.
- A peek costs a chance, and isn't offered on the last. Each round takes one answer. A miss costs a
  chance and tells her pattern, and **Play it again** deals a fresh one in that town.
- Winning town 3, 6 or 9 gives a chance back at its verdict, up to three. The tour ends when no chance
  is left or town 12 is won, and only then is there a **New tour**.
- Winning town 12 has a closing line of its own, and a celebration behind the jugglers.
- The ticket shows the most towns won in any one tour. The Tour never changes the roses, or the
  Gazette's review of them that follows act VIII.

### What's dealt next

**Encore**, **Next act**, **Next town**, **Play it again** and **New tour** never deal the loop of the
verdict on which they're pressed, and no loop is dealt twice in one tour. But a loop that you were told
comes back later for another go, and nothing on the page says that it's an old one.

- **Tell me the answer** in an act, or a miss in a town, puts her loop on a list. One that's already
  there keeps its place. The list belongs to the window in which you pressed, and a reload empties it.
- Each of those five buttons takes the oldest loop that it may deal off the list, and the others keep
  their places. If there's none, it makes up a pattern. A loop suits any act or town that has its
  number of objects, and allows its length and heights.
- She may start anywhere in the loop, and the objects are drawn afresh. The round is then shown, judged,
  scored and saved like any other.
- Choosing a ticket never draws on the list. If a ticket happens to make up a listed loop, that loop
  stays listed, even if you win.

### Which rounds wait

- An act's round in progress waits while you visit other tickets. So does one that you haven't started,
  if its loop was brought back. Any other is dropped when you choose another act, and a reload loses
  them all.
- Its ticket or **Next act** picks it up as it was left. That isn't a deal, so it takes nothing off the
  list, and the round keeps its loop even if you've just played the same one in another act.
- A tour waits too, even partway through a look. It survives a reload, which ends a look.
- If you come back to a lowered curtain, you see nothing of the act.

### Controls and the screen

- Pause, slow motion and the band, which plays a note for each height, cost nothing.
- A pause leaves the stage in view, so that a learner can study a throw. Nothing on it moves, not even
  the roses, the audience or the celebration, and the curtain goes up or down without sliding.
- A pause ends on five presses and no others: **Pause** itself, **Start the act**, a peek, **Send Wilf
  on**, and **Let him juggle**, which Rehearsal has just while the page is paused. A reload doesn't
  keep a pause.
- If you change the row in Rehearsal while paused, the arcs, placard, chart and verdict show it at once,
  and Wilf starts it from its beginning when the pause ends.
- For someone who has asked for less motion, the page opens paused, and the celebration has just its
  still parts.
- A tap sets the arc that it lands in, to the height that it lands on. A tap or a drag changes only the
  arc on which it began, so one that begins just outside the arcs changes none.
- The arcs don't shift on the screen when you set a height, or when **Let him juggle** comes or goes.
  Pressing that button leaves the focus at the card's foot.
- A card's buttons and arcs ignore a stray press just as they appear.
- A ticket's unwon roses are drawn in outline, and on a phone the tickets take two rows. With forced
  colors, dark or light, the countdown's bar and a won town's dot are filled in the color of the text.

### Saving

The roses, the tour and the number on the Tour's ticket are each saved apart from the others.

- An act's "Bravo!" warns that a reload may lose the roses just when some ticket shows more than the
  browser has kept. Play goes on, and the next win that can be saved keeps them all.
- An act whose saved roses are damaged or out of range starts again with none, and the others keep
  theirs. But no act has any if the text isn't JSON, gives a name twice, has half of a surrogate pair
  or nests over 100 levels deep. The next win sets the old text aside, under "roses.replaced", or under
  "roses.unread" if none of it could be read.
- A damaged tour starts afresh.
- Two windows share one tour, arcs and all. A look shows only in the window that took it, and the other
  has the curtain down. A press on a card that's out of date only brings the card up to date. But a
  browser has no lock on its storage, so two presses within a few milliseconds could both go ahead.
- If a tour can't be saved, it plays on in its window, and the card says so. If a look or an answer
  can't be saved, an older save of that round is erased, since a reload would give it again. The tour
  then lasts only as long as its window, unless a later save works.
- A saved verdict isn't erased. So after a failed save, a reload may go back to the last saved verdict,
  with the chances that it had, even if the tour has since been lost.

## What's proved

These rules are proved for every input.

- **In every pattern, no two throws land on the same beat, and the throws average exactly the number of
  objects,** both as billed and in the air. Nothing lands on an empty hand's beat. The pattern keeps to
  its act's or town's length and heights, and isn't a shorter loop repeated. That goes for one that's
  made up, brought back or read from a save.
- **An answer wins an act just when it's her loop, from any starting point.** It wins a town just when,
  looped forever, it makes her throws from some point on. The verdict is "Bravo!" just for a right
  answer, and "A fine trick" just for a wrong one that Wilf can keep up.
- **A juggler gets into trouble just when the row isn't a pattern for the objects at hand.** So she never
  does, even in her warm-up, and in Rehearsal Wilf does just when the row can't be juggled.
- Nobody gains or loses an object, each throw has the height that its row gives, and a beat changes only
  the objects that reach a hand on it. A collision involves just those, once each. Beside a right
  answer she makes Wilf's throw on every beat, and beside a wrong one she juggles her own row.
- An act has the time, the help and the level arcs that are given above. Its prize starts at three
  roses, each peek or miss costs one but never the last, and nothing else changes it. An award keeps
  the better score, and changes no other act's. A round keeps its pattern, and never changes once it's
  solved or told.
- A tour's chances are spent and given back just as above, and a round takes one answer. Only a win
  moves a tour on, and one that's over never changes.
- Going on from a verdict never deals that verdict's loop, and no loop is dealt twice in one tour.
- The list starts empty, keeps its order and never has a loop twice, even from two starting points. It
  gives back the oldest loop that a round asks for, and at most once for each time that it was listed.
  The round then has that loop and keeps the same rules as any other. An act's new round is marked to
  wait just if its loop was brought back, and stays marked until it's over.
- Nothing is saved except by sending Wilf on in an act, or by the Tour, which never writes to the roses.
  A town checks for another window's moves before a look, an answer or a change to the list, and tries
  to save after a look or an answer.
- Only giving up in an act or answering in a town can list a loop, and only going on from a verdict can
  take one off. Apart from the switch, only the other four presses can ask to end a pause. Starting,
  peeking and sending Wilf on always ask, if they go ahead.

The proofs have three limits.

- They cover the rules, and in the last two items which of the page's moves may do what. That a button
  makes the right move, gives a rule the right values and draws what it returns is only tested.
- They don't rule out a panic. That a loop is fresh, that it isn't a shorter loop repeated, and that one
  which is brought back suits its act or town are checked on every deal. The shuffler would panic after
  200 failed tries.
- The claims and the code share the tables of acts and towns, and one definition each of a shorter loop
  repeated and of when a tour is over. Only the tests would catch a slip in one of those.

## What's only tested

Every other rule is only tested. That takes in all that's drawn and said, which rounds the page keeps,
what ends a pause, and saving over reloads, windows, a full store and damage. It also takes in which
loops the page lists and asks for, and that the shuffler finds a fresh loop of each length.

- The page tests learn each pattern by following the objects on the screen, and win all eight acts and
  twelve towns that way. After every event, they check that she juggles the round's pattern and Wilf
  the answer. They also play by keyboard, and press each card's buttons while paused.
- Which trouble a verdict names, with its beat and objects, and how near it says that a miss came are
  only tested. A collision's story is compared with a plain model for every row of up to five throws.
- That making her throws comes to the same as writing her loop once or several whole times is tried for
  three loops, against every row of up to four throws.
- The warning about roses is compared with what a fresh window shows.
- Touches are emulated, and weren't tried on a real phone. The arcs are checked for shifts at five sizes
  of screen, and seven arcs, two full placards and the celebration are checked to fit a phone.
- With forced colors, test/forced_colors.mjs reads the pixels of the countdown, the towns' dots, the
  chances, the roses, the chosen ticket and a switch, in both schemes.

The band's notes and the words for a screen reader are tested as data, but nobody has listened to them.
How plain the unwon roses are was only checked in pictures. A test's browser skips CSS animations, so
the tests see only that a paused stage has the class which stops them. That the curtain, roses and
audience then keep still was checked by hand in Chromium.

## The code

It's all in site/src, apart from the script in test/.

| Part | Files |
|-|-|
| The rules, with no vars or views | pattern, loops, repertoire, help, props, acts, round, towns, tour, prompt_book, bouquet, performance, trouble, critic |
| Who's on stage and how they move, also with none | scene, cast, performer, motion, exclamations |
| The lemmas behind the longer proofs | proofs/pattern, proofs/loops, proofs/offerings, proofs/performance |
| The state | lobby, show, rehearsal, touring, prompter, tempo, winnings, trunk, band, luck |
| The stage | stage, scenery, juggler, figures, prop_art, roses, celebration |
| The page and its three cards | app, program, controls, act_card, rehearsal_card, tour_card, gazette |
| The parts that cards share | playbill, watching, recall, verdict, arcs, timeline, actions |
| The tests' helpers | player.tests, tourist.tests, saves.tests, rows.tests |

A pattern begins as level throws, such as 3 3 3, and is shuffled by having pairs of throws trade
landings. Each trade keeps both of a pattern's rules, so an impossible one is never made.

Some things look like copies of the code because they check it from outside, so keep them apart from it.
They are the spec functions, `Leg.allows`, the claims that spell a rule out, and the tests' own models
and tables.

The page uses Stet's look, icons, tabs, dialog and tooltips. It leaves out widgets/shortcuts, since its
only keys belong to the arc that has the focus, widgets/range_slider, since each arc needs just one
thumb, and widgets/toasts, since a verdict should stay until the player moves on.
