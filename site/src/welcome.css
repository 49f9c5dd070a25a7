.welcome { display: grid; align-content: start; min-height: 100dvh }
.pitch, .entry { display: grid; align-content: center; padding: clamp(1.25rem, 5vw, 5rem) }

/* This side keeps its colors in dark mode. */
.pitch { gap: 1rem; color: #f4f1e6; background: linear-gradient(160deg, #16382a, #2f6b4a) }
.pitch > * { max-width: 30rem; margin: 0 }
.pitch > p { font-size: 1.1rem }
.emblem { width: 3rem; height: 3rem; color: #f2b53c }
h1 { font-size: clamp(1.9rem, 3.4vw, 2.75rem); line-height: 1.1 }

figure { padding-top: 1.5rem }
figcaption { margin-top: 1rem; font-size: 1rem; color: inherit }
strong { color: #ffd582; white-space: nowrap }
ul { padding: 0; list-style: none }
li { display: grid; grid-template-columns: auto 1fr auto; gap: 1rem; margin: 0; padding: .65rem 1rem; border-inline-start: 3px solid #ffffff40 }
.counted { border-color: #f2b53c; background: #ffffff17 }

@media (min-width: 56rem) { .welcome { grid-template-columns: 1fr 1fr; align-content: stretch } }
