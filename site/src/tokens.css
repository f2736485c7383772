.ball {
  display: grid;
  place-items: center;
  width: var(--ball);
  height: var(--ball);
  border-radius: 50%;
  color: white;
  background:
    radial-gradient(circle at 35% 28%, #fff4, transparent 50%, #0006),
    repeating-radial-gradient(circle at 130% -20%, transparent 0 4px, #0003 5px 6px),
    var(--yarn);
  box-shadow: 0 2px 5px #0008;
}

.ball :global(svg) { width: 54%; height: 54%; filter: drop-shadow(0 1px 1px #000b) }
.ball.snag { --yarn: #2b2a31; color: var(--ember); border: 2px dashed var(--ember) }
