header { padding-inline: max(clamp(0.8rem, 2.4vw, 2rem), (100% - 88rem) / 2) }
.brand { font-size: 1.2rem }
.tools { gap: 0.15rem; flex-wrap: nowrap }

.count {
  padding: 0 0.45em;
  border-radius: 1em;
  font-size: 0.78rem;
  font-weight: 600;
  color: var(--card);
  background: var(--run-ink);
}

.study-title {
  max-width: clamp(3rem, 100vw - 52rem, 22rem);
  overflow: hidden;
  text-overflow: ellipsis;
  white-space: nowrap;
}
