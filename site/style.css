@import "stet/look";

@palette { color: #f0c987; gray: cool }

:root {
  --font-heading: "Iowan Old Style", "Palatino Linotype", Palatino, Georgia, "Liberation Serif", serif;
  --font-size: 15px;
  --radius: 10px;
  --paper: #f4ecdc;
  --table: #1f2b38;
  --cream: #fffaee;
  --oatmeal: #e2d5bc;
  --ink: #161822;
  --ember: #ff8040;
  --mint: #28e2d0;
  background: var(--table);
}

/* These match the dyes in src/picture/colors.stet. */
.yarn-heart { --yarn: #d0303e }
.yarn-star { --yarn: #f4ac18 }
.yarn-rope { --yarn: #9e68c0 }
.yarn-fir { --yarn: #2c8a54 }
.yarn-gull { --yarn: #3a80d6 }

h1, h2, h3 { font-family: var(--font-heading) }
:where(h1, h2, p):where(:not(dialog *)) { margin: 0 }
dialog, .floating-panel { background: #243241; color: var(--cream) }
kbd:not(.shortcut) { background: var(--ink); color: var(--cream) }
button { touch-action: manipulation; -webkit-tap-highlight-color: transparent }

.page {
  --board-width: min(100%, max(640px, (100dvh - 190px) * 880 / 580));
  display: grid;
  grid-template: "masthead main tools" auto "patterns main score" auto "patterns main bag" 1fr
    / 13.5rem minmax(0, 1200px) 13.5rem;
  justify-content: center;
  gap: 14px 10px;
  min-height: 100dvh;
  padding: 16px 20px;
  overflow-x: clip;
  color: var(--cream);
  background:
    repeating-linear-gradient(45deg, #ffffff04 0 2px, transparent 2px 5px),
    radial-gradient(ellipse at 50% 40%, #2f4254, var(--table) 60%, #161f29);
}

.masthead { grid-area: masthead }
.masthead h1 { font-size: 1.9rem; font-style: italic; line-height: 1.2; white-space: nowrap }

.masthead p { margin-top: 4px; color: var(--oatmeal); line-height: 1.3 }

.tools { grid-area: tools; display: flex; align-items: start; justify-content: space-evenly }
.tools .ghost { padding-inline: 8px; color: var(--cream) }

main { grid-area: main; display: flex; flex-direction: column; align-items: center; justify-content: center; min-width: 0 }

/* The panels grow with the font, so the layout changes at a size in ems. */
@media (max-width: 77.5em) {
  .page {
    grid-template: "main masthead" auto "main tools" auto "main score" auto "main patterns" auto "main bag" 1fr
      / minmax(0, 1fr) 13.5rem;
  }

  main { justify-content: start }
  .masthead p { display: none }
}

/* In one column, the sweater has the height that the rest of a turn leaves. If that's too little,
   it loses its shoulders, and then it shrinks. */
@media (max-width: 63.75em) {
  .page {
    --board-room: max(100svh - 23rem, 272px);
    --board-width: min(100vw - 40px, max(560px, (100svh - 380px) * 880 / 580), var(--board-room) * 880 / 484);
    grid-template: "masthead tools" auto "score score" auto "patterns patterns" auto "main main" auto "bag bag" 1fr
      / minmax(0, 1fr) auto;
    gap: 0.375rem 10px;
    padding-top: 4px;
  }
}

/* A phone crops the sleeves, so that each column is wide enough for a finger. */
@media (max-width: 600px) {
  .page {
    --board-width: min(186vw, max(560px, (100svh - 370px) * 880 / 580), var(--board-room) * 880 / 484);
    column-gap: 8px;
    padding: 4px 10px 20px;
  }

  .page.finished { --board-width: 104vw }
  main { justify-content: center }
  .masthead { align-self: center }
  .masthead h1 { font-size: min(1.45rem, (100vw - 236px) / 6.6); line-height: 1.6 }
}

/* A phone that's held sideways has the sweater's front on the left, and all the rest beside it. */
@media (min-width: 640px) and (height < 600px), (40em <= width <= 63.75em) and (height < 40em) {
  .page {
    --board-width: min(84vw, max(100vw - 21.5rem, 296px) * 880 / 528, (100svh - 3.75rem) * 880 / 484);
    grid-template: "board masthead tools" auto "board score score" auto "board patterns patterns" auto
      "board main main" 1fr "board bag bag" auto / auto minmax(0, 1fr) auto;
    gap: 4px 8px;
    min-height: 100svh;
    padding: 4px 12px 6px 4px;
  }

  .page.finished { --board-width: min(46vw, (100svh - 10px) * 880 / 580) }
  main { display: contents }
  .masthead { align-self: center }
  .masthead h1 { font-size: min(1.3rem, 2.4vw) }
  .masthead p { display: none }
  .tools .ghost { min-height: 0; height: min(var(--control-height), 11svh) }
}

/* There's no room left beside the sweater for the bag. */
@media (min-width: 640px) and (height < 22.5em) {
  .page:not(.finished) {
    grid-template: "board masthead tools" auto "board score score" auto "board patterns patterns" auto
      "board main main" 1fr "bag bag bag" auto / auto minmax(0, 1fr) auto;
    row-gap: 2px;
  }
}

@media (prefers-reduced-motion: reduce) {
  * { animation: none !important; transition: none !important }
}
