.app, main { display: grid; grid-template-columns: minmax(0, 1fr); gap: 1.1rem }
.app { max-width: 76rem; margin-inline: auto; padding: 0.75rem clamp(0.75rem, 3vw, 2rem) 4rem }
