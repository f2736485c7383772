.tray {
  /* A hand can hold eight. */
  --ball: min(44px, (100cqw - 50px) / 8);
  display: grid;
  grid-template: "advice advice advice advice" "draw hand undo lifeline" 4rem / 9.2rem 1fr auto 9.2rem;
  align-items: center;
  gap: 4px 8px;
  width: min(100%, 50rem);
}

.advice { grid-area: advice; display: grid; place-items: center; min-height: 2.6rem; margin: 0; line-height: 1.25; text-align: center }
.advice b { color: #f0c987 }
.advice b.bad { color: var(--ember) }
.undo { grid-area: undo }

.turn { flex-direction: column; gap: 2px; height: 100%; padding: 0 6px; border-radius: 14px; line-height: 1.15 }
.turn strong { font: 700 1.2rem var(--font-heading) }
.turn small { color: inherit; font-size: 0.78rem; white-space: normal }
.turn small.warning { color: var(--ember) }
#draw { grid-area: draw }
#lifeline { grid-area: lifeline; border: 1.5px dashed var(--mint); background: #28e2d010; color: var(--mint) }
#lifeline:enabled:hover { background: #28e2d028 }

.hand {
  grid-area: hand;
  container-type: inline-size;
  display: flex;
  align-items: center;
  justify-content: center;
  gap: 6px;
  height: 100%;
  border-radius: 32px;
  background: #0004;
  box-shadow: inset 0 2px 6px #0007, 0 1px 0 #fff1;
}

.token { padding: 0; border-radius: 50%; transition: translate 0.12s; animation: tumble 0.35s ease-out }
.token[aria-pressed="true"] { translate: 0 -5px; box-shadow: 0 0 0 2px var(--table), 0 0 0 4px var(--cream) }
.drawn-snag { animation: shiver 0.25s infinite alternate ease-in-out }

@keyframes tumble { from { transform: translateX(-140px) rotate(-240deg) scale(0.4); opacity: 0 } }
@keyframes shiver { from { rotate: -14deg } to { rotate: 14deg; scale: 1.12 } }
