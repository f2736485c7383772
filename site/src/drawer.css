.drawer { width: min(56rem, 94vw); max-width: none }
ul { display: grid; grid-template-columns: repeat(auto-fill, minmax(15rem, 1fr)); gap: 18px; margin: 16px 0; padding: 0 }
li { display: grid; margin: 0; text-align: center }
canvas { width: 100%; aspect-ratio: var(--scene-width) / var(--scene-height) }
