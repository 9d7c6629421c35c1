.verdicts {
  display: grid;
  grid-template-columns: 1fr 1fr 1.35fr;
  gap: 0.5rem 0.6rem;
  align-items: center;
}

.choice {
  height: 100%;
  min-height: 3.2rem;
  padding-inline: 0.3rem;
  font-size: 1rem;
  font-weight: 600;
  color: var(--tone);
  background: var(--wash);
  border: 1px solid color-mix(in srgb, var(--mark) 45%, transparent);
}

.choice:hover:enabled { border-color: var(--tone) }
.choice[aria-pressed=true] { box-shadow: inset 0 0 0 2px var(--mark) }

/* It starts the second row, which leaves the usual answers their room. */
.choice[data-state=cant_run] {
  flex-direction: row;
  gap: 0.3rem;
  min-height: 2.3rem;
  padding-block: 0;
  font-size: 0.9rem;
}

.skip { justify-self: center; font-size: 0.87rem }

.how-many {
  grid-column: 3;
  display: flex;
  align-items: center;
  justify-content: end;
  gap: 0.5rem;
  font-size: 0.87rem;
  font-weight: 400;
  color: var(--muted-foreground);
}

.how-many input { width: 4.4rem; min-height: 1.9rem; padding-block: 0 }

@media (max-width: 40rem) {
  .choice { flex-direction: column; gap: 0.1rem; padding: 0.5rem 0.3rem; font-size: 0.9rem }
  .how-many { grid-area: 2 / 2 / auto / -1 }
  .skip { grid-column: 1 / -1; justify-self: start }
}
