/* layouts.css sets the board's width, and --above, which is how much of its top is cropped. */
.board { --above: 0px; position: relative; flex: none; container-type: inline-size; width: var(--board-width) }
:global(.finished) .board { transition: width 1s 0.5s }
canvas { display: block; width: 100%; aspect-ratio: var(--scene-width) / var(--scene-height) }

.loops {
  position: absolute;
  inset: var(--above) calc(100% * var(--front-left) / var(--scene-width)) auto;
  display: flex;
  height: calc(100cqw * var(--scene-height) / var(--scene-width) - var(--above));
}

.loop { flex: 1; min-width: 0; height: auto; background: none; cursor: default }
.loop.ready { cursor: pointer }

/* These lie over the columns, and let a click through wherever there's nothing to darn. */
.darns {
  position: absolute;
  inset: calc(100cqw * var(--front-top) / var(--scene-width)) calc(100% * var(--front-left) / var(--scene-width)) auto;
  display: grid;
  grid-template: repeat(10, minmax(0, 1fr)) / repeat(9, minmax(0, 1fr));
  aspect-ratio: var(--front-width) / var(--front-height);
  outline: none;
  pointer-events: none;
}

.darn { min-width: 0; min-height: 0; height: auto; padding: 0; background: none; cursor: pointer; pointer-events: auto }
