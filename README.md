# Dropped Stitch

Dropped Stitch is a knitting game on a web page. You draw yarn from a bag, and knit it into hearts, stars, ropes, firs
and gulls on a small sweater. A bad draw runs a ladder down your work, and a lifeline that would stop it costs the yarn
that you need for points. The finished sweater wears every motif and every scar.

To start it, run this in the project's folder, and open http://127.0.0.1:8080. It needs Stet, and Node 22.15 or later.

    stet run --watch

The game is written in Stet, whose pages are experimental, and it has been tried only in Chromium.

## How to play

The front of the sweater is nine columns wide and ten rows high, and you knit it a row at a time from the hem up. Rows
count from the hem and columns from the left, starting at 1.

You have 16 turns. Spend each on a **draw** of five tokens, or on a **lifeline**. Pick a token and then a column, to
knit it on that column's open loop. Knitting takes no turn, and you can keep up to three tokens through a draw.

The bag has 80 tokens: 19 red, 16 gold, 10 purple, 15 green, 13 blue and 7 snags. A purple token makes a **cable**,
which is two stitches wide, and each other color makes one stitch. You score by knitting these **motifs**, this way up.
A dot is a gap, which can hold anything, and `<>` is a cable.

    Heart        Star         Rope         Fir          Gull
    25 points    18 points    12 points    10 points    6 points
    red          gold         purple       green        blue

    x.x          .x.
    xxx          xxx          <>           .x.          x.x
    .x.          .x.          <>           xxx          .x.

A **snag** lands on a random open loop of the row that you're on, and drops the stitches below it in a ladder. A motif
that loses a stitch is ruined, and stops scoring. The tags under the hem say what a snag would cost in each column, and
pointing at a tag shows its ladder. So you can cover a costly loop with whatever you have, or leave it open for the
color that it needs, and draw. A lifeline makes your finished rows safe, but that turn brings no tokens.

You can **darn** a ladder with spare yarn. Pick a token, and then an outlined stitch, which was that color before it
dropped. The token is spent and the stitch comes back, with no turn taken and no loop filled. A ruined motif scores
again once all its stitches are back.

A sweater with a whole heart, star, rope, fir and gull is a **sampler**, and scores 20 more for as long as it is one.
A line by the score counts the kinds that you have.

The keys are D to draw, L for a lifeline, ← and → to pick a token, 1 to 9 to knit and U to undo a stitch or a darn.
Tab reaches the stitches that can be darned.

The browser keeps your game and your six best sweaters. Each bag has a number, so you can send a friend the same bag,
and there's one for each day.

### An example

Open http://127.0.0.1:8080/?bag=573337, and play these turns. "Red 7, 8" means pick a red token, and knit in column 7
and then in column 8.

| Turn | Moves | What follows | Score |
|-|-|-|-|
| 1 | Draw. Green 1, 2, 3. Purple 4. Blue 6. | The cable fills columns 4 and 5. | 0 |
| 2 | Draw. Red 7, 8, 9. Green 2. Purple 4. | The green finishes a fir, and the purple finishes a rope. | 22 |
| 3 | Draw. Red 7, 8. Gold 1. Blue 3, 6. | Row 2 has one open loop left. | 22 |
| 4 | Draw. Red 9. Blue 2, 4. | The blues finish a gull. Column 5's tag says −12. | 28 |
| 5 | Draw. | A snag lands in column 5, and ruins the rope. | 16 |
| | Red 7, 9. | The reds finish a heart. | 41 |

## Rules and limits

### Rules that must always hold

No change to the game may break these. The first three are those of SPEC.md.

1. **A snag removes exactly the stitches linked below it, stopping at a lifeline.** Nothing on or under a lifeline
   ever changes, and no move leaves half a cable.
2. **A motif scores only while all its stitches survive,** and no stitch counts in two motifs.
3. **A column's tag is just what the score would fall by if the next snag landed there,** including any bonus.
4. **The finished sweater displays every motif and every scar.**
5. **Nobody can dodge a snag or look into the bag.** A drawn snag has to land before any other move is made. A stitch
   or a darn can be undone until the next turn is spent or the game ends, and nothing else can.
6. **A bag's number settles all its luck,** so the same number and the same moves always give the same sweater.

### Knitting and motifs

- Only the open loops of the lowest unfinished row can be knitted.
- A cable takes the open loop to its right if it can, and otherwise the one to its left. On a lone loop it makes one
  plain stitch.
- If a stitch would finish two motifs, the lower one scores, and then the leftmost.
- A ruined motif keeps its surviving stitches, so a new motif that uses one of them doesn't count, not even
  toward a sampler.
- The game ends when the turns and the hand are used up, whether the last token is knitted or darned. What's left of
  the sweater is filled with plain stitches.

### Snags and their tags

- A snag lands on a random open loop, and leaves a knot there. Its ladder runs down to a lifeline, a knot or a stitch
  that's still dropped.
- A cable links its two columns. A ladder that reaches either half undoes both, and runs on below both.
- If a draw has several snags, they land in turn, and the tags change after each. They can fill the row and carry on
  into the next, onto a column that was covered.
- A column that's already covered in this row has a dimmed tag, which prices a snag on top of it as the sweater
  stands. Pointing at that tag warns that the next draw could reach it when a turn is left, the row has fewer than
  five open loops, and the bag has more snags than the row has open loops.

### Lifelines

- A lifeline goes through the last finished row, if that row has none yet. It saves that row and all below it, and
  seals their ladders for good. One tap threads it.
- "Secures N points" counts each motif, and the bonus, that a single snag could take now and none could take with the
  lifeline in. It's worked out the same way on the last turn, though no snag could follow a lifeline then.
- A lifeline that can be threaded says how many dropped stitches it would seal, if any, both on its button and when
  it's pointed at. A cable counts as two.
- With no snag in the bag, a lifeline is still allowed, but it says "No snags left" and the advice doesn't
  suggest it. The tags keep their numbers, even while it's pointed at.

### Darning

- A dropped stitch is open to darning until it's on or under a lifeline, or the game is over. A knot never is.
  A ladder can be darned in any order.
- One purple token darns both halves of a cable, picked by either half, or the plain stitch that a lone cable made.
- A darned stitch is like any other. A ladder runs through it and drops it, and it can be darned again.
- A darn can win back a ruined motif, and it can also finish one that was never counted.
- Pointing at a stitch that can be darned says what the score would rise by, even if that's 0.

### The sampler's bonus

- Only whole motifs count toward a sampler, and a second set earns no second bonus.
- A snag that ruins the last whole motif of a kind takes the bonus too. The tags, a ladder's preview and the snag's
  news all count it. So a snag that ruins a spare motif can raise another column's tag by 20, and a draw's later
  snag may cost 20 more than its tag said before the draw.
- A stitch or a darn that makes a sampler says so after its own news, even if the sweater has been one before.
  A motif's card, its button and the points that float up from it leave the bonus out.

### The label and the drawer

- The label ranks a finished sweater by its score. It's "The dog's blanket" under 40, "Good for gardening" from 40,
  "A weekend favorite" from 70, "Sunday best" from 100, "Best in show" from 130 and "A family heirloom" from 160.
- It gives the points knitted, those lost to snags, and those darned back if there are any. A motif is knitted once,
  even if a darn finishes it, and however often it's lost and won back.
- The bonus counts as knitted each time that it's earned, even by a darn, and as lost each time that a snag takes it.
  It's never among the points darned back.
- The label counts the whole motifs, the scars and the lifelines, and a sampler's line ends " · sampler". A darn takes
  no scar off the count.
- The drawer keeps the six best sweaters, and a tie for sixth goes to the older one. Casting on doesn't ask about a
  finished sweater, and one that's pushed out of the drawer gets no notice.
- The label says whether the sweater is kept in the drawer, isn't among the best six, or couldn't be saved. It says
  "Kept" only if a reload would find it there.
- "Dare a friend" copies the score and a link to the bag. If the browser won't copy them, a notice gives the link,
  and stays until it's closed.

### The picture, and what a screen reader hears

- Colored loops, fading and a stitch's preview treat a motif as possible while its dropped stitches are open to
  darning. So a ruined motif that could be won back fades only as far as one that's under way. Of two overlapping
  motifs that are equally far along, the loops wait for the one that needs fewer darns.
- While a dropped stitch is open to darning, its rungs have its color, whatever is in the hand. A plain stitch's are
  oatmeal.
- A darned stitch has a contrasting thread woven over it in every picture. It keeps its color even if it's in no
  motif, and fades no further than a ruined motif does.
- "Mark colors with symbols" puts ♥ on red, ★ on gold, ▲ on green and v on blue, on the board, in the drawer and in
  the saved picture. It marks the stitches, the open loops that wait for them, and the rungs that are open to darning.
  A cable's loops and rungs have ∞, but a knitted cable has no mark, and nor does anything plain. If a motif's button
  is in the way of the rungs' symbol, the symbol is beside it.
- A screen reader hears every stitch, scar, darn, lifeline and counted motif, on the board and in the drawer. It hears
  "dropped green" while that stitch is open to darning, "darned green" afterward, and "plain" for a finished
  sweater's filling.
- After a graphics reset, the board and an open drawer are painted again as soon as the browser can draw.
  A picture that's saved at the very moment of the crash can't be made, and the page says so.

### Presses and keys

- A double click or a double tap on a column or on an outlined stitch spends one token. Quick taps on two columns,
  or on two outlined stitches, make both moves. A cable's two halves are one stitch to darn, and an outlined stitch
  and the rest of its own column are one place.
- After a stitch or a darn, another token of its color is picked, or else the hand's first. An undo picks the color
  that came back.
- The keys go by the character that's typed, so another keyboard layout may move them or lack them.

### Windows and fonts

- At the usual font size, a turn needs no scrolling in a window from 360 by 640 upright, or from 640 by 280 sideways.
  That's the score, the turns left, the sampler's line, the cards, all ten rows, the tags, the hand, Draw, Lifeline,
  Undo, and all of the news and advice. Smaller windows may scroll. On a short phone, the shoulders are cropped.
- Sideways, the sweater's front is beside the hand and the buttons, and the bag's counts fit too from 360 high.
  That's any window at least 640 wide and under 600 high, or under 640 high if it's at most 1020 wide.
- At any font size from 16 to 24, in a window of 1024 by 600 or more, no control or wording is covered or off the
  side. The page may scroll down. A larger font takes the layout that a smaller window would have.

### Saves and tabs

- Saves are in the browser's local storage, so a browser that's killed may lose the last minute of play.
- A saved game is checked as it's loaded. One that can't be read gives a new game, and replaying skips any move that
  the rules refuse.
- A game or a sweater that was saved before there was a bonus is scored with it, and the drawer's order follows.
  A version of the page from before darning can't read a game or a drawer that has a darn in it.
- Tabs share one game. A tab that has missed another's save drops its own move and follows that game. If
  its own last save had failed, it plays on unsaved until it's reloaded.
- A drawer that failed to save may stay unsaved, once another tab has changed it.

## What's proved

Stet's prover shows that these rules hold for every bag and every move. The proofs stop at `Game.play`, which is how
the page moves. Undoing, saving and all that the page shows are only tested. That includes the tags, the label, the
count in "Sampler: 4 of 5", and when the page gives a warning or says "No snags left".

- **A snag removes exactly the stitches linked below it, stopping at a lifeline.** It lands on an open loop,
  leaves a knot that stays, and leaves the hand alone. Its scar records the right place, stitches and points.
  Which open loop it picks is only tested.
- "Linked" is defined by `is_linked` in fabric.stet. Even if that were wrong, no move would change anything on
  or under a lifeline, or leave half a cable.
- **A motif scores only while all its stitches survive.** The score is the points of the counted motifs that are
  whole, plus a sampler's bonus. A motif is counted when it's finished, unless it shares a stitch with one that's
  already counted, even a ruined one. None is forgotten, and only a darn can mend a ruined one. The motifs' shapes
  and points, where they fit, and which wins a tie are only tested.
- **A sweater has the 20 points just when it has a whole, counted motif of each of the five kinds, and never has
  them twice.** Only a snag can take them away.
- **A column's risk is exactly what the score falls by if the next snag lands there,** with any bonus. The risks
  change after each snag, so a draw's later snags may not cost what the tags said before the draw. No other move
  lowers the score, and a snag never raises it or takes it below zero.
- **The score is the points knitted, less those lost to snags, plus those darned back.** A darn wins back just
  the points of the ruined motifs that it makes whole. Each move that makes a sampler adds 20 to the points knitted.
- **A darn brings back only what a snag dropped in that place, for one token of its color.** It brings back the
  stitch that was picked, or both halves of its cable, and marks those as darned. It takes no turn, fills no loop
  and leaves every scar on the count.
- A lifeline goes through the last finished row, and stays. It takes a turn, brings no tokens, and leaves no
  stitch open to darning.
- The points in danger are added up correctly. They're each motif that a single snag could ruin now, and the bonus
  if a single snag could take it. That "Secures N points" is how far a lifeline lowers that total is only tested.
- Once no snag is left to draw or to land, no move can lower the score, so a lifeline would protect nothing.
- If you can draw now, and the rule for dimmed tags calls for no warning, that draw has no more snags than the
  row has open loops. Knitting first can change that.
- Knitting spends one token and fills only open loops, so it never covers a stitch or a scar. A cable
  takes the open loop to its right, or else to its left, and is a plain stitch only if it has neither.
- A draw takes the bag's next five tokens. Their yarn joins what's in the hand, and none is lost.
- A drawn snag has to land before anything else, and leaves a scar. Otherwise you can:
  - draw just when there's a turn left and at most three tokens in hand,
  - knit just when you hold the token and the loop is open,
  - darn just when you hold the dropped stitch's color and it's above every lifeline, and
  - thread a lifeline just when there's a turn left and the last finished row has none.
- A refused move changes nothing, and a finished game refuses them all.
- There are never more than 16 turns. The bag lasts for all of them and fits on the sweater, no move
  panics, and a game that isn't over always has a move.

## What's only tested

These are checked on particular games and windows, so they could fail on one that no test plays.

- Whole games, both random and well played, are compared at every move with a separate, plain model
  (model.tests), which finds its own motifs, ladders, risks, darns and samplers. They always end.
- Apart from the bonus, a snag raises no column's risk. So a draw's later snags never cost more than the tags
  said before it, unless they take a bonus that a spare motif had kept safe.
- Tests check the bag's colors and odds, that snags favor no loop, the hints, the ranks and the example above.
- Four whole games are played on the page, one of them with darns. Before each move, the score, all nine
  tags, the lifeline's worth, the sampler's line and the cards' counts are compared with the model. So is each
  column's ladder, on a tall sweater.
- **The finished sweater displays every motif and every scar.** A pixel is read from each stitch, scar,
  lifeline and motif's button: on the canvas for three bags, and in the drawer and the saved picture for one.
  Two sweaters with darns are read in all three places.
- What the page says that a darn would earn and a lifeline would seal, and the label's points, are compared with
  the model in generated games. The outlines and the rungs' colors are read from the canvas in a few positions.
- Bag 8, as it was saved before there was darning, has the same description and stitches, and scores 20 more as a
  sampler. A drawer from before the bonus is ranked with it.
- A sampler's news and its word on the label are compared with the model in generated games, and read from the
  page in a few.
- Tests read the lettering on a canvas: each button's points on the board, in the drawer and in the saved picture,
  the caption, the colors' symbols and the points that float up. It all goes through the port `Lettering`,
  which these tests fake. With the real one, tests only see that a symbol and the caption leave ink.
- A sweater's description has just the model's stitches, scars, darns, lifelines and motifs, at every move of
  generated games, and on each canvas whose finished sweater is read.
- The label says "Kept" just when the sweater is in storage, whether the drawer is full, damaged, erased,
  changed by another tab or unable to save.
- Only a stitch or a darn can be undone, and not past a turn, a snag or the end of the game.
- Tests cover the rest of the page: the cards' charts, the bag, the picked token, the label, the dare, the drawer's
  order, reloads, two tabs, frozen tabs, full or damaged storage, the keyboard, double clicks, touch, a phone's screen
  held either way, and the sizes at which the layout changes.
- After a real restart of Chromium's graphics, the board, the drawer and the saved picture are the same to the
  pixel as before it, or as after a reload.
- That a turn fits is checked in six crowded positions and about 140 windows, and that a large font hides nothing
  in five positions and at six sizes. Both use the test machine's fonts and emulated touch, and no real phone.
- Quick taps on each kind of neighbors on the board make the right moves.
- Nothing sounds if sound is off, or before the browser allows it. These tests use a fake speaker.

No test checks the tunes, the frames within an animation, or the shapes of the letters on a canvas.

## The code

    stet test           # runs the tests, which need Chromium
    stet test --scripts # also drives the built page, by the scripts in site/test
    stet prove          # proves the claims
    stet release        # writes the site to site/dist

These files are in site/src, unless a path is given. A .css or .tests file belongs to the .stet file of the same name.

| Part | Files |
|-|-|
| The rules, with no vars or views | fabric, motifs, sweater, bag, game, record, outcome, hints |
| What each move is proved to do | promises |
| The state | session, aim, options, waking |
| The canvas and the buttons over it | board, taps, risks, and picture/ |
| What the page says of a game | words/, which has advice, captions, description, names, news and summary |
| The rest of the page | app, tray, tokens, panels, label, drawer, casting_on, help, keys, sound, speaker |
| The shared styles, and every layout | site/style.css, site/layouts.css |
| Tests that cut across files | darning.tests, sampler.tests, phone.tests, layouts.tests |
| Games for the tests | scripts.tests has those that are written out, knitter.tests plays any bag, and sketches.tests draws a fabric |
| The plain model | model.tests |
| Helpers that work the page | steps.tests, saves.tests |
| Helpers that read its pictures | points.tests, pixels.tests, png_reader.tests, reading.tests, viewing.tests |
| Scripts that drive Chromium | any_window, any_font, any_taps, graphics_reset and no_clipboard, with their helpers, in site/test |

The scripts do what a page test can't: they reset the graphics, set the browser's font size, tap as a finger does and
refuse to copy. One more tries resets at awkward moments, and is too slow for `stet test`, so run it like this:

    stet build --dev && SITE=site/tmp/site site/slow/any_reset.mjs

The spec functions, the claims' own figures, model.tests and points.tests repeat the code on purpose. Keep them apart
from what they check, or one slip would change both.

A game is saved as its bag's number and its moves, so a change to the bag or the rules changes saved sweaters too.

The page uses Stet's look, icons, dialog, menus, toasts, tooltips and shortcuts. It leaves out
extra/data_table, since the drawer is a gallery of six pictures, with no columns to sort or filter.
