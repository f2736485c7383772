# Dropped Stitch

A bag-drawing knitting game, on a web page. Draw yarn from a bag and knit it into hearts, stars,
ropes, firs and gulls. A bad draw runs a ladder down your work, and a lifeline that would stop it
costs the yarn that you need for points. The finished sweater wears every motif and every scar.

    stet run --watch    # serves it at http://127.0.0.1:8080
    stet test           # needs Node 22.15 or later, and Chromium
    stet prove
    stet release        # writes the site to site/dist

It's written in Stet. Stet's pages are experimental, and this one has been tried only in Chromium.

## How to play

You have 16 turns. Spend each on a **draw** of five tokens, or on a **lifeline** through the last
finished row. Pick a token and then a column to knit it. You can keep three tokens through a draw.

A **snag** lands on a random open loop of the row that you're on. The tags under the hem say what one
would cost in each column, and pointing at a tag shows its ladder. So you can cover a costly loop
with whatever you have, or leave it open for the color that it needs, and draw.

The keys are D to draw, L for a lifeline, ← and → to pick a token, 1 to 9 to knit and U to undo a
stitch. The browser keeps your game and your six best sweaters. A bag's number settles all its luck,
so you can send a friend the same bag, and there's one for each day.

## Where the brief was silent

- A cable links its two columns. A ladder that reaches either half undoes both, and runs on below both.
- A lifeline saves its own row too. A ladder also ends at an older scar.
- A stitch counts in one motif only, even after that motif is ruined. If it would finish two, the
  lower and then the leftmost one scores.
- A cable on a lone loop is one plain stitch.
- A column that's already covered in this row has a dimmed tag, which prices a snag on top of it as
  the sweater stands. If a draw has several snags, they land in turn, and the tags change after each.
- A stitch can be undone until the next turn is spent or the game ends. Nothing else can.
- The game ends when the turns and the hand are used up. What's left is filled with plain stitches.

## What's proved

- **A snag removes exactly the stitches linked below it, stopping at a lifeline.** "Linked" is defined
  by `is_linked` in fabric.stet. Apart from that definition, it's proved that a snag above a lifeline
  changes nothing on or under it.
- **A motif scores only while all its stitches survive,** and then it scores in full. No stitch is
  counted in two motifs, and no finished motif is overlooked unless it shares a stitch with one
  that was counted. The motifs' shapes, and the list of places where they fit, are only tested.
- **A column's risk is exactly what the score falls by when a snag lands there.** A snag never raises
  the score or takes it below zero. Finding the top of a column, and choosing the column that a
  drawn snag lands in, are only tested.
- A lifeline takes a turn, as a draw does, and brings no tokens. There are never more than 16 turns, and
  a move that's refused changes nothing. Which moves are refused is only tested.

## What's only tested

- Whole random games are played against a separate, plain model of unraveling. They always end, and
  each snag costs what was previewed.
- The bag's contents and odds, the hints, and the points that a lifeline secures.
- All that the page shows. Page tests read back the score, the tags, the bag, the label and the canvas's
  pixels, and compare them with answers worked out by hand. They also try reloads, two tabs,
  full or damaged storage, the keyboard, touch and a phone's screen.

No test checks how the sounds sound, the frames within an animation, or what's in the saved picture.

## The code

It's all in site/src.

| Part | Files |
|-|-|
| The rules, with no vars or views | fabric, motifs, sweater, bag, game, record, outcome, hints |
| The state | session, aim, options |
| The canvas | board, and picture/ |
| The rest of the page | app, tray, tokens, risks, panels, label, drawer, casting_on, help, keys, words, sound |

A game is saved as its bag's number and its moves, so a change to the bag or the rules changes saved
sweaters too.

The page uses Stet's look, icons, dialog, menus, toasts, tooltips and shortcuts. It leaves out
extra/data_table, since the drawer is a gallery of six pictures, with no columns to sort or filter.
