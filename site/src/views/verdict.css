.verdict {
  display: grid;
  grid-template-columns: 1.15fr 1fr 1fr;
  gap: var(--gutter);
  min-height: 14.2rem;
}

section {
  display: flex;
  flex-direction: column;
  align-items: start;
  gap: 0.35rem;
}

.answer {
  font-family: var(--font-heading);
  font-size: clamp(1.6rem, 2.6vw, 2.1rem);
  font-weight: 800;
  letter-spacing: -0.02em;
  line-height: 1.15;
}

.in-hand {
  min-height: 10.5rem;
  padding-inline-end: 9rem;
  background-color: var(--safe-soft);
}

.at-risk {
  background-color: var(--risk-soft);
}

.at-risk .answer {
  color: var(--destructive);
}

@media (width < 56rem) {
  .verdict {
    grid-template-columns: 1fr;
  }
}
