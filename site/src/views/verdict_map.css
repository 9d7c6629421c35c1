.map { display: none }

@media (min-width: 48rem) {
  .map { display: grid; grid-template-columns: fit-content(34%) minmax(4rem, 1fr) 46%; gap: 0 }
}

/* The wires count on every row in a column having the same height. */

.ends {
  display: grid;
  grid-auto-rows: 1fr;
  grid-template-columns: minmax(0, 1fr);
  align-items: center;
  min-width: 0;
}

.source {
  display: flex;
  align-items: center;
  justify-content: end;
  gap: 0.6rem;
  padding-block: 3px;
  font-size: 0.92rem;
  color: inherit;
  text-decoration: none;
}

.source .words { overflow: hidden; text-overflow: ellipsis; white-space: nowrap }
.source:hover .words { text-decoration: underline }

.socket {
  display: grid;
  flex: none;
  place-items: center;
  width: 26px;
  height: 26px;
  border: 1px solid var(--mark);
  border-radius: 7px;
  background: var(--wash);
}

.target {
  display: flex;
  align-items: center;
  justify-content: space-between;
  gap: 0.6rem;
  margin-block: 3px;
  padding: 0.55rem 0.8rem;
  border: 1px solid var(--mark);
  border-radius: var(--radius);
  font: 1.05rem/1.2 var(--font-heading);
  background: var(--wash);
}

.target[data-state=open] { border-style: dashed; background: none }

.wires { position: relative }
.wires svg { position: absolute; width: 100%; height: 100% }

path {
  fill: none;
  stroke: var(--mark);
  stroke-width: 1.5;
  stroke-dasharray: 4 5;
  vector-effect: non-scaling-stroke;
  transition: opacity 0.15s;
}

path[data-state=matches], path[data-state=differs] { stroke-width: 3; stroke-dasharray: none }
.faded { opacity: 0.12 }
