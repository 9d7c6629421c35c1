section { display: grid; gap: 0.8rem; padding: clamp(1rem, 3vw, 2.4rem) }
h1, h2 { margin: 0 }
h2 { margin-top: 1rem }
.button { justify-self: start; margin-top: 0.8rem }
