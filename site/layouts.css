/* Every rule that depends on the window's size is in this file, and each condition is written once.
   A window gets the last of these layouts that fits it. The sizes are in pixels, at the usual font
   size of 16.

     Layout          Window                             What's where
     Three columns   any                                The cards are left of the sweater, and the
                                                        score and the bag are right of it.
     Two columns     up to 1240 wide                    The cards join the column on the right.
     One column      up to 1020 wide                    The score and the cards are above the
                                                        sweater, and the bag is below the hand.
     Upright phone   up to 600 wide                     It's one column, with the sleeves cropped.
     Sideways        from 640 wide and under 600 high,  The sweater's front is on the left, and all
                     or 640 to 1020 and under 640 high  the rest is beside it.
     Low sideways    from 640 wide and under 360 high   The bag moves below them both.

   "Sideways" is for any wide, short window, on a laptop as much as on a phone. Under "Tighter
   parts", the cards, the score, the tray and the tags' caption each give up room as it runs out.

   Most limits are in ems, since the panels and their words grow with the browser's font, so that a
   larger font needs the layout of a smaller window. Three are in pixels, because they're about the
   screen itself. At 600 wide, the sleeves have to go for a column to be wide enough for a finger.
   Under 600 high, a turn only fits sideways, and that needs 640 across, whatever the font.

   Each part's own sheet comes after this one, so a rule here starts with .page, to outweigh it.
   src/layouts.tests pins the main limits, and test/any_window.mjs fits a turn around them. */

.page {
  /* A cropped sweater loses this much from its top, and from each side, in the scene's units. */
  --shoulders: 96;
  --sleeve: 176;

  /* The board's width, for each pixel that there is for the whole or the cropped sweater. */
  --per-height: var(--scene-width) / var(--scene-height);
  --per-cropped-height: var(--scene-width) / (var(--scene-height) - var(--shoulders));
  --per-cropped-width: var(--scene-width) / (var(--scene-width) - 2 * var(--sleeve));

  /* This is the width of a column of cards, or of the score and the bag. */
  --panel: 13.5rem;
}

/* Three columns. The sweater has the height that the tags, the tray and the padding leave, but is
   never narrowed below --least-board to get it. */
.page {
  --rest-height: 190px;
  --least-board: 640px;
  --whole-board: max(var(--least-board), (100dvh - var(--rest-height)) * var(--per-height));
  --board-width: min(100%, var(--whole-board));
  display: grid;
  grid-template: "masthead main tools" auto "patterns main score" auto "patterns main bag" 1fr
    / var(--panel) minmax(0, 1200px) var(--panel);
  justify-content: center;
  gap: 14px 10px;
  min-height: 100dvh;
  padding: 16px 20px;
}

/* Two columns. */
@media (max-width: 77.5em) {
  .page {
    grid-template: "main masthead" auto "main tools" auto "main score" auto "main patterns" auto "main bag" 1fr
      / minmax(0, 1fr) var(--panel);
  }

  .page main { justify-content: start }
  .page .masthead p { display: none }
}

/* One column. The sweater has the height that the rest of a turn leaves. If that's too little, it
   loses its shoulders, and then it shrinks. */
@media (max-width: 63.75em) {
  .page {
    /* The title, the score, the cards, the tags and the tray are given this much height beside a
       whole sweater. They can make do with the least, which grows with the font. */
    --rest-height: 380px;
    --least-rest-height: 23rem;

    /* This is the height that's left for the sweater. The page scrolls before it gets any less than
       a window 640 high would give. */
    --board-room: max(100svh - var(--least-rest-height), 272px);

    --least-board: 560px;
    --most-board: 100vw - 40px; /* That's the window, less the page's padding. */
    --whole-board: max(var(--least-board), (100svh - var(--rest-height)) * var(--per-height));
    --board-width: min(var(--most-board), var(--whole-board), var(--board-room) * var(--per-cropped-height));
    grid-template: "masthead tools" auto "score score" auto "patterns patterns" auto "main main" auto "bag bag" 1fr
      / minmax(0, 1fr) auto;
    gap: 0.375rem 10px;
    padding-top: 4px;
  }

  .page:not(.finished) .board {
    --above: max(0px, var(--board-width) * var(--scene-height) / var(--scene-width) - var(--board-room));
    margin-top: calc(-1 * var(--above));
    clip-path: inset(var(--above) 0 -1rem);
  }
}

/* Upright phone. The sleeves run off the screen, so that each column is wide enough for a finger. */
@media (max-width: 600px) {
  .page {
    --rest-height: 370px; /* The rest is a little shorter on a phone. */
    --most-board: 186vw; /* The front then spans nine tenths of the screen. */
    column-gap: 8px;
    padding: 4px 10px 20px;
  }

  /* A finished sweater is shown from cuff to cuff. */
  .page.finished { --board-width: 104vw }
  .page main { justify-content: center }
  .page .masthead { align-self: center }

  /* The title is 6.6 ems long, and the buttons beside it take 236 pixels with the padding. */
  .page .masthead h1 { font-size: min(1.45rem, (100vw - 236px) / 6.6); line-height: 1.6 }
}

/* Tighter parts: the cards are small, from two columns down or in a short window. */
@media (max-width: 77.5em), (height < 600px) {
  .page .patterns ul { grid-template-columns: repeat(auto-fit, minmax(3.375rem, 1fr)); gap: 7px }
  .page .patterns li { flex-direction: column; gap: 0; padding: 4px 0; line-height: 1.2; text-align: center }
  .page .patterns h2 { font-size: 0.9rem }
  .page .patterns p { font-size: 0.72rem }
  .page .patterns .count { position: absolute; top: -8px; right: -4px; font-size: 0.75rem }
  .page .patterns svg { width: 42px }
  .page .score dd { font-size: 2.2rem }
}

/* Tighter parts: the score and the cards are a line each, from one column down or in a short window. */
@media (max-width: 63.75em), (height < 600px) {
  .page .standing { display: flex; flex-wrap: wrap; align-items: baseline; justify-self: center; gap: 0 8px; width: min(100%, 30rem) }
  .page .score { display: flex; flex: 2 1 auto; justify-content: space-around; gap: 8px }
  .page #sampler { flex: 1 1 auto }
  .page .score > div { display: flex; align-items: baseline; gap: 8px }
  .page .score .skein { display: none }
  .page .score dd { font-size: 1.6rem }
  .page .patterns { justify-self: center; width: min(100%, 30rem) }
  .page .patterns li { flex-direction: row; justify-content: center; gap: 4px; padding: 3px 0 }
  .page .patterns h2 { display: none }
  .page .patterns p { color: var(--ink); font-size: 0.95rem; font-weight: 700 }
  .page .patterns p span { display: none }
  .page .patterns .count { top: -0.5625rem; padding: 0 5px; font-size: 0.7rem }
  .page .patterns svg { width: 1.875rem }
}

/* Tighter parts: up to 820 wide, the hand has a row to itself, above the buttons and the advice. */
@media (max-width: 51.25em) {
  .page .tray {
    --ball: min(44px, 9.6vw);
    grid-template: "hand hand hand" 52px "draw undo lifeline" 3.375rem "advice advice advice" / 1fr auto 1fr;
    gap: 6px;
    margin-top: 4px;
  }

  .page .advice { min-height: 2.6rem; font-size: 0.9rem; line-height: 1.1 }
  .page .turn { gap: 0; line-height: 1.1 }
}

/* Tighter parts: up to 820 wide or in a short window, the tags' caption is under them. */
@media (max-width: 51.25em), (height < 600px) {
  .page .risks { margin-bottom: 1.125rem }
  .page #risk-caption { inset: calc(100% + 3px) 0 auto; font-size: 0.85rem; text-align: center }
}

/* Sideways. The second half of the condition is for a window that's too short for one column. */
@media (min-width: 640px) and (height < 600px), (40em <= width <= 63.75em) and (height < 40em) {
  .page {
    /* The hand and the buttons need this much width, with the padding, and the tags and their
       caption need this much height. */
    --rest-width: 21.5rem;
    --rest-height: 3.75rem;

    /* This is the width that's left for the cropped sweater. A large font can't make it less than a
       window 640 wide would give. */
    --board-span: max(100vw - var(--rest-width), 296px);

    --most-board: 84vw; /* The cropped sweater then has half of the window. */
    --board-width: min(
      var(--most-board),
      var(--board-span) * var(--per-cropped-width),
      (100svh - var(--rest-height)) * var(--per-cropped-height)
    );
    grid-template: "board masthead tools" auto "board score score" auto "board patterns patterns" auto
      "board main main" 1fr "board bag bag" auto / auto minmax(0, 1fr) auto;
    gap: 4px 8px;
    min-height: 100svh;
    padding: 4px 12px 6px 4px;
  }

  .page main { display: contents }
  .page .masthead { align-self: center }
  .page .masthead h1 { font-size: min(1.3rem, 2.4vw) }
  .page .masthead p { display: none }
  .page .tools .ghost { min-height: 0; height: min(var(--control-height), 11svh) }
  .page .patterns { margin-top: 0.375rem }

  /* The shoulders and most of the sleeves are cropped, and what's left of those fades out. */
  .page .board { grid-area: board; align-self: center }
  .page:not(.finished) .board {
    --above: calc(var(--board-width) * var(--shoulders) / var(--scene-width));
    --beside: calc(var(--board-width) * var(--sleeve) / var(--scene-width));
    margin: calc(-1 * var(--above)) calc(-1 * var(--beside)) 0;
    clip-path: inset(var(--above) var(--beside) 0);
  }

  .page:not(.finished) .board canvas { mask-image: linear-gradient(90deg, transparent 20%, black 24% 76%, transparent 80%) }
  .page .risks { margin-bottom: 1.125rem }
  .page #risk-caption { inset: calc(100% + 3px) 0 auto; font-size: 0.85rem; text-align: center }

  .page .tray {
    --ball: min(42px, 10cqw, 12svh);
    grid-area: main;
    grid-template: "hand hand hand" min(54px, 15svh) "draw undo lifeline" 3.125rem "advice advice advice" 1fr / 1fr auto 1fr;
    gap: min(6px, 1.5svh) 6px;
    margin-top: 0;
  }

  .page .advice { font-size: 0.9rem; line-height: 1.1 }
  .page .turn { gap: 0; line-height: 1.1 }

  /* The bag is a strip. */
  .page .bag { --ball: 20px; display: flex; align-items: center; gap: 8px; width: 100%; margin: 0; padding: 3px 10px; border-radius: 14px; outline: none }
  .page .bag::before, .page .bag::after { display: none }
  .page .bag h2 { font-size: 0.85rem; white-space: nowrap }
  .page .bag ul { display: flex; flex: 1; flex-wrap: wrap; justify-content: space-evenly; gap: 2px; margin: 0 }
  .page .bag li { display: flex; align-items: center; font-size: 0.8rem }

  /* A finished sweater is whole, within the page's padding, and leaves over half of the width to its
     label. */
  .page.finished { --board-width: min(46vw, (100svh - 10px) * var(--per-height)) }
  .page.finished .board { transition: none }
  .page .care-label { grid-area: main; align-self: center; gap: 6px 20px; margin-top: 4px; padding: 12px 16px; font-size: 0.9rem }
  .page .care-label h2 { font-size: 1.25rem }
}

/* Low sideways. There's no room left beside the sweater for the bag. */
@media (min-width: 640px) and (height < 22.5em) {
  .page:not(.finished) {
    grid-template: "board masthead tools" auto "board score score" auto "board patterns patterns" auto
      "board main main" 1fr "bag bag bag" auto / auto minmax(0, 1fr) auto;
    row-gap: 2px;
  }
}
