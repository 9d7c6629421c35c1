main {
  width: 100%;
  max-width: 66rem;
  margin-inline: auto;
  padding: 1rem clamp(0.5rem, 2vw, 1.4rem) 3rem;
}

.exports { justify-content: end; gap: 0.3rem; margin-bottom: 0.8rem }

header { display: block }
h1 { margin: 0.3rem 0; font-size: clamp(1.7rem, 4vw, 2.4rem); line-height: 1.15 }

h2 {
  margin: 2.2rem 0 1rem;
  padding-bottom: 0.3rem;
  border-bottom: 2px solid var(--foreground);
  break-after: avoid;
}

.claim + .claim { margin-top: 1.8rem }
footer { display: grid; gap: 0.4rem; margin-top: 2.2rem }

ul { margin: 0; padding-inline-start: 1.2rem }
li { margin-block: 0.3rem; white-space: pre-line }
.estimates { margin-top: 0.8rem; break-after: avoid }

.scoreboard {
  display: flex;
  flex-wrap: wrap;
  gap: 4px;
  margin: 1.2rem 0 0.6rem;
  print-color-adjust: exact;
}

.scoreboard span {
  flex: 1 0 2rem;
  padding: 0.35rem;
  border-radius: 4px;
  text-align: center;
  font-weight: 600;
  color: var(--card);
  background: var(--tone);
}

.scoreboard [data-state=open] { color: var(--tone); background: var(--wash) }
.summary { font: 1.25rem/1.3 var(--font-heading) }

@media screen {
  .paper { padding: clamp(1rem, 4vw, 3.2rem); box-shadow: 0 2px 14px #0000000f }
}

@media print {
  main, .paper { padding: 0; border: none; break-inside: auto }
  .exports { display: none }
}
