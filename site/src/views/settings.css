.team {
  display: grid;
  gap: 0.5rem;
}

.colorist {
  display: grid;
  grid-template-columns: minmax(0, 1fr) 5.2rem 16rem;
  align-items: center;
  gap: 0.4rem;
}

.headings {
  font-size: 0.85rem;
}

b {
  min-width: 4.2rem;
  padding-inline-start: 0.4rem;
  font-size: 0.85rem;
}

.weekdays {
  display: grid;
  grid-template-columns: repeat(7, minmax(0, 1fr));
  gap: 2px;
}

.weekdays button {
  min-width: 0;
  padding-inline: 0;
  color: var(--muted-foreground);
  font-size: 0.75rem;
}

.weekdays [aria-pressed="true"] {
  background: var(--stage);
  color: var(--on-color);
  font-weight: 700;
}

@media (width < 38rem) {
  .colorist {
    grid-template-columns: minmax(0, 1fr) 5.2rem;
  }

  .weekdays {
    grid-column: 1 / -1;
    margin-block-end: 0.5rem;
  }

  .headings :last-child {
    display: none;
  }
}
