/* The proportions here are those of picture/scene.stet. */
.board { position: relative; flex: none; width: var(--board-width) }
canvas { display: block; width: 100%; aspect-ratio: 880 / 580 }

.loops { position: absolute; inset: 0 calc(100% * 224 / 880); display: flex }
.loops button { flex: 1; min-width: 0; height: 100%; background: none; cursor: default }
.loops button.ready { cursor: pointer }
