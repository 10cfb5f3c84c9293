.app, main, .step { display: grid; grid-template-columns: minmax(0, 1fr); gap: 1rem }
.app { max-width: 76rem; margin-inline: auto; padding: 0.5rem clamp(0.75rem, 3vw, 2rem) 4rem; outline: none }
.step { margin: 0; padding: 0 }
.next { justify-self: end }
