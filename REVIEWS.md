# Reviews

## 2027-01-08, after the sampler's bonus (87d1a26)

I found two small bugs, both on phones, and none in the rules or the score.

**Tried,** on the built page in Chromium, with emulated touch and no real phone or screen reader:
- 274 whole games, with 121 samplers and 1,416 darns, against a model of my own. The score, tags, stitches,
  sampler's line and news, "Secures N points", snag odds and label's points all agreed, at every move.
- Odd links, far time zones and other calendars, keys behind menus and dialogs, a held Enter, a double click
  on the last move, two windows on one snag, full and denied storage, the drawer, the saved picture, and
  some 25 window sizes.

Rows and columns count from 1. "Red 2 8" means knit red in column 2 and then in column 8.

### Bugs, worst first

**1. A quick tap on the next column is ignored.**
- Input: bag 573337, by touch, at 390 by 800 or 844 by 390. Draw, and pick green. Tap column 1, and 250 ms
  later tap column 2, each 9 pixels in from the edge that they share.
- Right: green in both columns. These are two allowed moves on two columns. README.md holds back a token only
  for a double click on one column.
- Seen: only column 1 is knitted, two greens stay in the hand, and nothing says so. The same taps 350 ms apart
  knit both, and so do quick taps on the columns' middles.

**2. On a short sideways screen, a turn needs scrolling.**
- Input: 740 by 280, which is about what a 740 by 360 phone has left under its bars. Bag 573337: draw;
  green 1 2 3; purple 4; blue 6; draw; red 7. Tap column 1's tag.
- Right: all of the advice shows. README.md says that a turn needs no scrolling in "any window at least 640 wide
  and at most 500 high".
- Seen: the last line of the warning about the next draw's snags is below the screen, and the page is 331 high.
  In TICKET.md's case 2, the bottom of the advice is cut off too. At 802 by 293, both just fit.

### For the owner to decide

1. **An upright phone that's shorter than the ticket's needs scrolling at every turn.** In TICKET.md's case 2, at
   375 by 667, 390 by 664 or 360 by 640, Draw and Lifeline are cut off and all of the news is below the screen.
   It was so before the sampler too. Should "a turn still fits on a phone" cover these sizes?
2. **A draw's second snag can cost 20 more than its tag said,** as README.md allows, and nothing warns of it.
   Bag 183: draw; blue 7; gold 3 5; red 8 9; draw; blue 6 2; gold 1; draw; blue 6; gold 3 4; red 1; green 9; draw;
   blue 8; red 5 7; draw; green 2; purple 1; red 7 6; green 4 3 5; draw; red 8; green 4; gold 5; blue 7; draw;
   purple 1; red 6; green 9; draw; red 8; gold 3 3 4; red 5; green 7 8 9; draw; gold 2; red 6; blue 1; purple 1;
   blue 4; draw; gold 3; green 8; purple 7. Both open loops say −10, for a fir each. The next draw snags both, for
   40 in all. It's rare: 2 bags in about 10,000 simulated games.
3. **A sweater can have all five shapes intact and not be a sampler,** since a ruined motif keeps its stitches.
   Bag 925: draw; blue 6 7; red 3; draw; green 9; red 1; draw; green 4; blue 5; red 4 2; green 1; draw; purple 9;
   gold 6; darn red in row 1, column 3; draw; blue 7; purple 8; gold 5 7 6; red 2 1; draw; red 3; green 4; gold 6;
   green 7 9 8; draw; red 1 3; gold 4 5; draw; red 2; gold 6; blue 7 9; draw; green 8; gold 4 5; red 2; draw;
   red 1 3 3; blue 8 6 4; draw; darn green in row 4, column 7; red 1; darn blue in row 2, column 7. The star in
   rows 3 to 5, columns 4 to 6 shares stitches with a ruined one, so the line says "Sampler: 4 of 5".
4. **On the last turn, "Secures N points" can say too little.** A lifeline then takes the place of the last draw,
   so no snag can follow and every point is safe. In a game of bag 761 it said "Secures 0 points", while an open
   loop's tag said −30 and Draw said "33% snag chance".
5. **A drawer that failed to save isn't saved later, if another tab has put a sweater away meanwhile.** Finish a
   sweater with storage full, make room, and finish one in a second tab. Cast on in the first tab, and draw. Its
   drawer has its own sweater and not the other's, and a reload loses its own. The label and a notice do warn of
   it, but README.md gives this limit only for the game.

## 2027-01-08, a second look (8c807aa)

I found two more bugs, both in what the page shows, and none in the rules or the saves. The code hasn't changed
since the review above, so its findings are still open.

**Tried,** on the built page in Chromium, with emulated touch and no real phone or screen reader:
- Saves made by real earlier builds, from before darning (89a3695) and before the bonus (605ccd4). All 48 saved
  positions and both full drawers opened as they were. None of these randomly played sweaters was a sampler.
- About 11,000 random keys, clicks, taps, resizes and reloads, in two windows on one game. There was no error, and
  the windows agreed at all 316 checks.
- A graphics reset, large default fonts, forced colors, other keyboard layouts, a processor six times slower, no
  clipboard API, the focus after a draw, a lifeline, a darn and an undo, and double clicks on a dialog's button that
  lies over Draw.

### Bugs, worst first

**1. After a graphics reset the sweater vanishes, and "Save picture" saves it with no stitches.**
- Input: play TICKET.md's cases 1 to 4, reload, and have the browser's GPU process restart, as it does after a
  graphics driver fails. Then press "Save picture", and open the drawer. I sent DevTools' `Browser.crashGpuProcess`
  to a Chromium with `--enable-gpu --use-angle=swiftshader --enable-unsafe-swiftshader --ignore-gpu-blocklist
  --enable-gpu-rasterization`.
- Right: the same sweater, in all three places. The browser gives the canvas back, and SPEC.md says that the
  finished sweater displays every motif and every scar.
- Seen: the board is empty. The saved picture and the drawer have flat, dark blocks in place of every stitch and
  cable, and no collar. Nothing warns of it, and for a sweater outside the best six that picture is all that's kept.
- In mid-game, after case 1, the board goes empty too. Gold 6 brings it back with no sleeves or hem, and with
  blocks for all but the star's stitches. A reload mends the finished sweater, and no move is lost.

**2. With a large default font, the bag covers Lifeline and Undo.**
- Input: set the browser's font size to 24 ("Very large"), in a window of 1280 by 600. Bag 573337: draw; green 1 2;
  draw; green 3. That leaves seven tokens in the hand. Click where Undo is.
- Right: both buttons can be seen and clicked, as they can at size 16.
- Seen: both are wholly behind the bag, and the stitch isn't undone. A card covers the start of "A snag would cost".
  About half of Lifeline is covered at 1280 by 720 and 1366 by 650, and at 1280 by 600 with size 20 ("Large").

### For the owner to decide

1. **By touch, a lifeline seals ladders before its warning can be read.** "It would seal 1 dropped stitch for good"
   shows only while the finger is down, and lifting it threads the lifeline, which can't be undone. Bag 73: draw;
   purple 9; gold 4; red 6; green 3 1; draw; green 2; red 7 5; draw; purple 9; green 2; red 6; blue 1; draw. The
   green in the hand could darn back 10 points. The button says just "Secures 0 points", and after a tap the news
   is just "The lifeline is in." Should the button or the news say what's sealed?
2. **A purple token on a rope's right-hand purple loop can spoil the rope.** Bag 573337: draw; green 1 2 3;
   purple 4; blue 6; draw; red 7 8 9. The loops in columns 4 and 5 are both purple. Purple 4 scores 12, but purple 5
   lays the cable over columns 5 and 6, for nothing. README.md gives that rule, and it can be undone. But the Rules
   dialog doesn't say which way a cable goes, and a tap leaves no time to see the preview.
3. **The keys go by the letter that's typed.** The D key does nothing with a Russian layout, and a French one needs
   Shift for the columns' digits. I sent these as key events, with no real layout.
