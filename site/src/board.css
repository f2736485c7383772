/* The proportions here are those of picture/scene.stet. --above is how much of its top is cropped. */
.board { --above: 0px; position: relative; flex: none; container-type: inline-size; width: var(--board-width) }
:global(.finished) .board { transition: width 1s 0.5s }
canvas { display: block; width: 100%; aspect-ratio: 880 / 580 }

.loops {
  position: absolute;
  inset: var(--above) calc(100% * 224 / 880) auto;
  display: flex;
  height: calc(100cqw * 580 / 880 - var(--above));
}

.loop { flex: 1; min-width: 0; height: auto; background: none; cursor: default }
.loop.ready { cursor: pointer }

/* These lie over the columns, and let a click through wherever there's nothing to darn. */
.darns {
  position: absolute;
  inset: calc(100cqw * 124 / 880) calc(100% * 224 / 880) auto;
  display: grid;
  grid-template: repeat(10, minmax(0, 1fr)) / repeat(9, minmax(0, 1fr));
  aspect-ratio: 432 / 400;
  outline: none;
  pointer-events: none;
}

.darn { min-width: 0; min-height: 0; height: auto; padding: 0; background: none; cursor: pointer; pointer-events: auto }

/* Upright, as much of the shoulders is cropped as there's no room for. */
@media (max-width: 63.75em) {
  :global(.page:not(.finished)) .board {
    --above: max(0px, var(--board-width) * 580 / 880 - var(--board-room));
    margin-top: calc(-1 * var(--above));
    clip-path: inset(var(--above) 0 -1rem);
  }
}

/* Sideways, the shoulders and most of the sleeves are cropped until the sweater is finished. */
@media (min-width: 640px) and (height < 600px), (40em <= width <= 63.75em) and (height < 40em) {
  .board { grid-area: board; align-self: center }
  :global(.finished) .board { transition: none }

  :global(.page:not(.finished)) .board {
    --above: calc(var(--board-width) * 96 / 880);
    --beside: calc(var(--board-width) * 176 / 880);
    margin: calc(-1 * var(--above)) calc(-1 * var(--beside)) 0;
    clip-path: inset(var(--above) var(--beside) 0);
  }

  :global(.page:not(.finished)) canvas { mask-image: linear-gradient(90deg, transparent 20%, black 24% 76%, transparent 80%) }
}
