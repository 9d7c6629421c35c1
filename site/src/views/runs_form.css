form {
  display: flex;
  flex-flow: row wrap;
  align-items: center;
  gap: 0.4rem 0.6rem;
  max-width: none;
}

small { width: 100% }

.runs {
  display: flex;
  flex-wrap: wrap;
  gap: 0.25rem;
  max-height: 6rem;
  overflow-y: auto;
  margin: 0;
  padding: 0;
  list-style: none;
}

.runs:empty { display: none }

.runs li {
  margin: 0;
  padding: 0.1rem 0.5rem;
  border-radius: 1rem;
  font-size: 0.87rem;
  color: var(--run-ink);
  background: var(--selected);
}

.adding { display: flex; flex: 1 1 15rem; gap: 0.4rem }
.adding input { flex: 1; width: 0 }
