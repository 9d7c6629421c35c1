.comparison {
  display: grid;
  grid-template-columns: auto minmax(0, 1fr) 11.5rem minmax(0, 1fr) auto;
  align-items: start;
  gap: 0.4rem;
}

.comparison > div { display: grid; grid-template-columns: minmax(0, 1fr); gap: 0.3rem }
.comparison > span { line-height: 2rem }
select, input { width: 100%; text-overflow: ellipsis }

@media (max-width: 40rem) {
  .comparison { grid-template-columns: auto minmax(0, 1fr) auto }
  .comparison > div { grid-column: 2 }
  .comparison > button { grid-area: 1 / 3 }
}
