/* The proportions here are those of picture/scene.stet. */
.board { position: relative; flex: none; container-type: inline-size; width: var(--board-width) }
:global(.finished) .board { transition: width 1s 0.5s }
canvas { display: block; width: 100%; aspect-ratio: 880 / 580 }

.loops { position: absolute; inset: 0 calc(100% * 224 / 880) auto; display: flex; aspect-ratio: 432 / 580 }
.loop { flex: 1; min-width: 0; height: auto; background: none; cursor: default }
.loop.ready { cursor: pointer }

/* These lie over the columns, and let a click through wherever there's nothing to darn. */
.darns {
  position: absolute;
  inset: calc(100cqw * 124 / 880) calc(100% * 224 / 880) auto;
  display: grid;
  grid-template: repeat(10, minmax(0, 1fr)) / repeat(9, minmax(0, 1fr));
  aspect-ratio: 432 / 400;
  outline: none;
  pointer-events: none;
}

.darn { min-width: 0; min-height: 0; height: auto; padding: 0; background: none; cursor: pointer; pointer-events: auto }
