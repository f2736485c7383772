.primer {
  position: absolute;
  inset: 24% 29% auto;
  display: grid;
  gap: 1.1em;
  color: var(--oatmeal);
  font: italic 2.5cqw/1.3 var(--font-heading);
  text-align: center;
  pointer-events: none;
}

b { color: #f0c987 }
.snag { color: var(--ember) }
.lifeline { color: var(--mint) }

.help { width: min(48rem, 94vw); max-width: none }
h2 { font-size: 1.5rem; outline: none }
h3 { margin: 14px 0 2px; font-size: 1.15rem }
.rules { display: grid; grid-template-columns: repeat(auto-fit, minmax(15rem, 1fr)); gap: 0 2rem; margin: 0 0 18px }
.rules p { margin: 0 }
