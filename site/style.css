@import "stet/look";
@import "./layouts.css";

@palette { color: #f0c987; gray: cool }

:root {
  --font-heading: "Iowan Old Style", "Palatino Linotype", Palatino, Georgia, "Liberation Serif", serif;
  --font-size: 15px;
  --radius: 10px;
  --paper: #f4ecdc;
  --table: #1f2b38;
  --cream: #fffaee;
  --oatmeal: #e2d5bc;
  --ink: #161822;
  --ember: #ff8040;
  --mint: #28e2d0;
  background: var(--table);
}

/* These match src/picture/scene.stet, and are in its units. The front is the part that's played on. */
:root {
  --scene-width: 880;
  --scene-height: 580;
  --front-left: 224;
  --front-top: 124;
  --front-width: 432;
  --front-height: 400;
}

/* These match the dyes in src/picture/colors.stet. */
.yarn-heart { --yarn: #d0303e }
.yarn-star { --yarn: #f4ac18 }
.yarn-rope { --yarn: #9e68c0 }
.yarn-fir { --yarn: #2c8a54 }
.yarn-gull { --yarn: #3a80d6 }

h1, h2, h3 { font-family: var(--font-heading) }
:where(h1, h2, p):where(:not(dialog *)) { margin: 0 }
dialog, .floating-panel { background: #243241; color: var(--cream) }
kbd:not(.shortcut) { background: var(--ink); color: var(--cream) }
button { touch-action: manipulation; -webkit-tap-highlight-color: transparent }

.page {
  overflow-x: clip;
  color: var(--cream);
  background:
    repeating-linear-gradient(45deg, #ffffff04 0 2px, transparent 2px 5px),
    radial-gradient(ellipse at 50% 40%, #2f4254, var(--table) 60%, #161f29);
}

.masthead { grid-area: masthead }
.masthead h1 { font-size: 1.9rem; font-style: italic; line-height: 1.2; white-space: nowrap }

.masthead p { margin-top: 4px; color: var(--oatmeal); line-height: 1.3 }

.tools { grid-area: tools; display: flex; align-items: start; justify-content: space-evenly }
.tools .ghost { padding-inline: 8px; color: var(--cream) }

main { grid-area: main; display: flex; flex-direction: column; align-items: center; justify-content: center; min-width: 0 }

@media (prefers-reduced-motion: reduce) {
  * { animation: none !important; transition: none !important }
}
