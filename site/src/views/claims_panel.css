ol { display: grid; gap: 0.5rem; margin: 0.4rem 0 0; padding: 0; list-style: none }

.tile {
  display: flex;
  flex-wrap: wrap;
  align-items: center;
  gap: 0.3rem 0.5rem;
  margin: 0;
  padding: 0.6rem 0.8rem;
  border: 1px solid var(--border);
  border-radius: var(--radius);
  background: var(--background);
}

.resting {
  background: var(--card);
  border-color: var(--run-ink);
  box-shadow: 0 0 0 3px var(--selected);
}

.top {
  display: flex;
  align-items: center;
  justify-content: space-between;
  gap: 0.5rem;
  width: 100%;
}

.top b { color: var(--run-ink); font-weight: 600 }
small { font-size: 0.82rem; color: var(--muted-foreground) }
.statement { width: 100%; font: 1.08rem/1.25 var(--font-heading) }

.beads { display: flex; flex-wrap: wrap; gap: 3px }

.bead {
  display: grid;
  place-items: center;
  width: 24px;
  height: 24px;
  border-radius: 6px;
  font-size: 0.8rem;
  background: var(--wash);
}

.bead:hover, .bead[aria-current] { box-shadow: inset 0 0 0 2px var(--run-ink) }
