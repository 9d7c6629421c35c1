.result {
  display: grid;
  grid-template-columns: minmax(0, 1fr);
  gap: 0.85rem;
  padding: clamp(1rem, 2.2vw, 1.6rem);
}

header { display: flex; align-items: center; gap: 0.4rem }
h1 { font-size: clamp(1.4rem, 4vw, 1.9rem); scroll-margin-top: 5rem }
hgroup { display: flex; flex: 1; flex-flow: row wrap; align-items: baseline; gap: 0 0.8rem }

.versus { display: grid; grid-template-columns: 1fr 1fr; gap: 1rem; margin: 0 }
.versus > div { display: block; min-width: 0 }
dd { margin: 0; font-size: 0.87rem; color: var(--muted-foreground); overflow-wrap: anywhere }

.big {
  font: 600 clamp(1.45rem, 3.2vw, 2.5rem)/1.35 var(--font-heading);
  font-variant-numeric: lining-nums;
}

.big small { font: 400 0.95rem var(--font-sans); color: var(--muted-foreground) }
.hers .big { color: var(--run-ink) }

.reading { text-align: center; font: italic 1.15rem/1.35 var(--font-heading) }

.withdrawn, .suggestion {
  padding: 0.4rem 0.8rem;
  border-radius: var(--radius);
  font-size: 0.92rem;
  background: var(--selected);
}

.suggestion { background: var(--unclear-wash) }

textarea { min-height: 2.4rem; font-size: 0.92rem }
