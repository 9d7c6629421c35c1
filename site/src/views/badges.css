.stage-icon { display: inline-flex; flex: none; color: var(--tone) }

.pill {
  display: inline-flex;
  align-items: center;
  gap: 0.35em;
  padding: 0.15em 0.7em 0.15em 0.55em;
  border-radius: 1em;
  font: 600 0.82rem/1.5 var(--font-sans);
  white-space: nowrap;
  color: var(--tone);
  background: var(--wash);
}
