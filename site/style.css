@import "stet/look";

@palette { color: #27408b; gray: warm }

:root {
  --font-heading: "Iowan Old Style", Charter, "Palatino Linotype", Georgia, "Liberation Serif", serif;
  --font-size: 15px;

  /* All over the page, the paper's numbers are in highlighter yellow and hers are in blue ink. */
  --paper-wash: light-dark(#fbe9ad, #54451a);
  --paper-ink: light-dark(#7a5600, #f3cf6b);
  --run-ink: light-dark(#2f4da8, #9db4ff);

  --unclear-ink: light-dark(#77429f, #d0a8f2);
  --unclear-wash: light-dark(#f3eafa, #33243f);
}

body { background: var(--sidebar) }
h1 { font-size: 1.9rem; letter-spacing: -0.01em }
h1, h2, h3, p, li { overflow-wrap: anywhere }
h2 { font-size: 1.3rem; font-family: var(--font-heading) }
p { margin: 0 }
::placeholder { font-style: italic }

.eyebrow {
  font: 600 0.74rem/1.4 var(--font-sans);
  letter-spacing: 0.07em;
  text-transform: uppercase;
  color: var(--muted-foreground);
}

mark {
  padding: 0 0.1em;
  border-radius: 0;
  color: var(--foreground);
  background: linear-gradient(transparent 50%, var(--paper-wash) 50% 92%, transparent 92%);
}

.measured, .interval { color: var(--run-ink); font-weight: 600 }

.fields {
  display: grid;
  grid-template-columns: repeat(auto-fit, minmax(10rem, 1fr));
  align-items: start;
  gap: 0.8rem;
}

.pasted {
  min-height: 7rem;
  max-height: 16rem;
  font-family: ui-monospace, monospace;
  font-size: 0.87rem;
}

.preview { max-height: 11rem; overflow-y: auto; margin: 0; padding-inline-start: 1.2rem }
.preview:empty { display: none }

/* A result's stage or a claim's status sets the colors of whatever shows it. */
[data-state] { --tone: var(--muted-foreground); --mark: var(--input); --wash: var(--secondary) }

[data-state=reopened] {
  --tone: var(--primary-text);
  --mark: var(--run-ink);
  --wash: var(--selected);
}

[data-state=needs_runs] {
  --tone: var(--warning);
  --mark: var(--warning-mark);
  --wash: var(--warning-soft);
}

[data-state=matches], [data-state=supported] {
  --tone: var(--success); --mark: var(--success-mark); --wash: var(--success-soft);
}

[data-state=differs], [data-state=not_supported] {
  --tone: var(--destructive); --mark: var(--destructive); --wash: var(--destructive-soft);
}

/* Hatched, like a cell that's been ruled out of a table. */
[data-state=cant_run] {
  --wash: repeating-linear-gradient(135deg, var(--secondary) 0 1.5px, transparent 1.5px 5px);
}

[data-state=inconclusive] {
  --tone: var(--unclear-ink); --mark: var(--unclear-ink); --wash: var(--unclear-wash);
}

/* On the right, toasts would cover the claims that they're about. */
@media (min-width: 54rem) {
  .toasts { --toasts-inset: auto auto 1rem 1rem; width: 16.5rem }
}

@media print {
  :root { --font-size: 12px; font-size: 12px }
  body { background: none }
  .shell > header { display: none }
}
