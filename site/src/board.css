/* The proportions here are those of picture/scene.stet. */
.board { position: relative; flex: none; container-type: inline-size; width: var(--board-width) }
:global(.finished) .board { transition: width 1s 0.5s }
canvas { display: block; width: 100%; aspect-ratio: 880 / 580 }

.loops { position: absolute; inset: 0 calc(100% * 224 / 880) auto; display: flex; aspect-ratio: 432 / 580 }
.loop { flex: 1; min-width: 0; height: auto; background: none; cursor: default }
.loop.ready { cursor: pointer }
