figure { margin: 0 }
svg { display: block; height: 182px }
text { text-anchor: middle; font-size: 0.82rem; font-variant-numeric: tabular-nums }

.axis { stroke: var(--input) }
.grid { stroke: var(--foreground); opacity: 0.09 }
.axis-label { fill: var(--muted-foreground) }

/* The stroke keeps a range in sight when it's narrower than a pixel. */
.rounding { fill: var(--paper-wash); stroke: var(--paper-wash) }
.error-bar { fill: var(--paper-ink) }
.error-cap { stroke: var(--paper-ink); stroke-width: 2 }
.printed { stroke: var(--paper-ink); stroke-width: 3 }
.printed-label { fill: var(--paper-ink); font-weight: 700 }

.spread { fill: var(--run-ink); opacity: 0.22 }
.mean { stroke: var(--run-ink); stroke-width: 2; stroke-dasharray: 5 3 }
circle { fill: var(--run-ink); stroke: var(--card); stroke-width: 1.5 }

@media (prefers-reduced-motion: no-preference) {
  circle { animation: land 0.3s ease-out }
}

@keyframes land { from { opacity: 0; translate: 0 -14px } }

figcaption, figcaption span { display: flex; align-items: center; gap: 0.4rem }

figcaption {
  flex-wrap: wrap;
  justify-content: center;
  gap: 0 1.2rem;
  font-size: 0.8rem;
  color: var(--muted-foreground);
}

.key-rounding { width: 14px; height: 12px; background: var(--paper-wash) }
.key-error { width: 16px; height: 2px; background: var(--paper-ink) }
.key-run { width: 10px; height: 10px; border-radius: 50%; background: var(--run-ink) }
.key-mean { height: 14px; border-left: 2px dashed var(--run-ink) }
