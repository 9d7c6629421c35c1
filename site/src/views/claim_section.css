article { break-inside: avoid }
header { display: flex; flex-wrap: wrap; align-items: center; gap: 0.5rem }
header > div { flex: 1 1 16rem }
h3 { margin: 0.1rem 0; font: 600 1.25rem/1.25 var(--font-heading) }

ul { margin: 0.7rem 0 0; padding: 0; list-style: none }

li {
  display: flex;
  flex-wrap: wrap;
  gap: 0.1rem 0.6rem;
  margin: 0;
  padding: 0.6rem 0;
  border-top: 1px solid var(--border);
}

li:last-child { padding-bottom: 0 }
li > div { flex: 1 1 18rem; min-width: 0 }

.outcome { width: 7rem; font-weight: 600; color: var(--muted-foreground) }
.outcome[data-outcome=holds] { color: var(--success) }
.outcome[data-outcome=does_not_hold] { color: var(--destructive) }
.outcome[data-outcome=unclear] { color: var(--unclear-ink) }

.sentence { color: var(--muted-foreground) }

.sentence a, .sentence b {
  font-weight: 500;
  color: var(--foreground);
  text-decoration-color: var(--border);
}

.sentence a :global(.stage-icon) { margin-inline: 0.1em 0.25em; vertical-align: -0.15em }

.numbers {
  display: flex;
  flex-wrap: wrap;
  gap: 0 1.4rem;
  font-size: 0.9rem;
  color: var(--muted-foreground);
}

.caution { font-size: 0.87rem; color: var(--warning) }
