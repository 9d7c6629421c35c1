.stage-icon { display: inline-flex; flex: none; color: var(--tone) }

.pill {
  display: inline-flex;
  align-items: center;
  gap: 0.35em;
  padding: 0.15em 0.7em 0.15em 0.55em;
  border-radius: 1em;
  font: 600 0.82rem/1.5 var(--font-sans);
  white-space: nowrap;
  color: var(--tone);
  background: var(--wash);
}

.stamp:not([data-state=open]) {
  color: var(--card);
  background: var(--tone);
  print-color-adjust: exact;
}

@media screen and (prefers-reduced-motion: no-preference) {
  .stamp:not([data-state=open]) { animation: stamp 0.35s ease-out }
}

@keyframes stamp { from { opacity: 0; scale: 1.4; rotate: -6deg } }
