.queue {
  display: grid;
  grid-template: "rail middle claims" / 15rem minmax(0, 1fr) 19rem;
  align-items: start;
  gap: 1.4rem;
  width: 100%;
  max-width: 92rem;
  margin-inline: auto;
  padding: clamp(0.7rem, 2vw, 1.4rem);
}

.middle { grid-area: middle }
.claims { grid-area: claims }
.rail { grid-area: rail; max-height: 54rem; overflow-y: auto }
.rail h2 { margin: 0.9rem 0.6rem 0.2rem }
.rail h2:first-child { margin-top: 0 }

.rail a {
  display: flex;
  align-items: center;
  gap: 0.6rem;
  padding: 0.35rem 0.6rem;
  border-radius: var(--radius);
  line-height: 1.3;
  color: inherit;
  text-decoration: none;
  outline-offset: -2px;
}

.rail a:hover { background: var(--secondary) }
.rail a[aria-current] { background: var(--selected) }
.rail b { display: block; font-size: 0.92rem; font-weight: 500; overflow-wrap: anywhere }
.rail small { color: var(--muted-foreground) }

@media (max-width: 72rem) {
  .queue { grid-template: "middle claims" auto "rail claims" 1fr / minmax(0, 1fr) 17rem }
}

@media (max-width: 54rem) {
  .queue { grid-template: "middle" "claims" "rail" / minmax(0, 1fr) }
}
