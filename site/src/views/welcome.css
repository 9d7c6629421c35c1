.notice {
  display: flex;
  flex-wrap: wrap;
  align-items: center;
  justify-content: space-between;
  gap: 0.4rem 1rem;
  margin-bottom: 0.8rem;
  padding: 0.6rem 1rem;
  border-radius: var(--radius);
  line-height: 1.35;
  color: #dfe6ff;
  background: #27408b;
}

.notice b { display: block; font: 600 1.12rem/1.3 var(--font-heading); color: #fff }
.notice button { color: #1c1c1c; background: #f3c64f }

ol { display: grid; gap: 0.8rem; padding-inline-start: 1.6rem; font-size: 1.1rem }
li::marker { font: 700 1.3rem var(--font-heading); color: var(--run-ink) }
