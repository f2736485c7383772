/* The proportions here are those of picture/scene.stet. */
.board { position: relative; flex: none; container-type: inline-size; width: var(--board-width) }
:global(.finished) .board { transition: width 1s 0.5s }
canvas { display: block; width: 100%; aspect-ratio: 880 / 580 }

.loops { position: absolute; inset: 0 calc(100% * 224 / 880) auto; display: flex; aspect-ratio: 432 / 580 }
.loop { flex: 1; min-width: 0; height: auto; background: none; cursor: default }
.loop.ready { cursor: pointer }

/* These lie over the columns, and let a click through wherever there's nothing to darn. */
.darns {
  position: absolute;
  inset: calc(100cqw * 124 / 880) calc(100% * 224 / 880) auto;
  display: grid;
  grid-template: repeat(10, minmax(0, 1fr)) / repeat(9, minmax(0, 1fr));
  aspect-ratio: 432 / 400;
  outline: none;
  pointer-events: none;
}

.darn { min-width: 0; min-height: 0; height: auto; padding: 0; background: none; cursor: pointer; pointer-events: auto }

/* Sideways, the shoulders and most of the sleeves are cropped until the sweater is finished. */
@media (max-height: 500px) and (min-width: 640px) {
  .board { grid-area: board; align-self: center }
  :global(.finished) .board { transition: none }

  :global(.page:not(.finished)) .board {
    --above: calc(var(--board-width) * 96 / 880);
    --beside: calc(var(--board-width) * 176 / 880);
    margin: calc(-1 * var(--above)) calc(-1 * var(--beside)) 0;
    clip-path: inset(var(--above) var(--beside) 0);
  }

  .loops { top: var(--above); aspect-ratio: 432 / 484 }
  :global(.page:not(.finished)) canvas { mask-image: linear-gradient(90deg, transparent 20%, black 24% 76%, transparent 80%) }
}
