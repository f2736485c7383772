.risks { position: relative; display: flex; width: calc(100% * var(--front-width) / var(--scene-width)); margin: 2px auto 0 }

#risk-caption {
  position: absolute;
  inset: 4px calc(100% + 10px) auto auto;
  color: var(--oatmeal);
  font: italic 1rem var(--font-heading);
  white-space: nowrap;
}

.tag {
  --tag: var(--oatmeal);
  position: relative;
  display: grid;
  flex: 1;
  place-content: center;
  min-width: 0;
  height: 1.75rem;
  margin: 0 2px;
  border: 1px solid var(--tag);
  border-radius: 12px 12px 4px 4px;
  background: var(--tag);
  color: var(--ink);
  font-size: min(0.9rem, 2.15cqw);
  font-weight: 700;
  cursor: help;
}

/* This is the string that a tag hangs by. */
.tag::before { content: ""; position: absolute; inset: -10px auto 100% 50%; border-left: 1px solid #e2d5bc88 }
.tag.costly { --tag: var(--ember) }
.tag.threatened { z-index: 1; scale: 1.3; box-shadow: 0 0 14px var(--ember) }
.weighing .tag:not(.costly) { --tag: var(--mint) }
.tag.covered { border: 1px dashed #fff3; background: none; color: color-mix(in srgb, var(--tag) 70%, gray); font-weight: 400 }
