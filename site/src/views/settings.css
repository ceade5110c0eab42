.team {
  display: grid;
  gap: 0.5rem;
}

.colorist {
  display: grid;
  grid-template-columns: minmax(0, 1fr) 5.2rem 16rem;
  align-items: center;
  gap: 0.4rem;
}

.headings {
  font-size: 0.85rem;
}

b {
  min-width: 4.2rem;
  padding-inline-start: 0.4rem;
  font-size: 0.85rem;
}

@media (width < 38rem) {
  .colorist {
    grid-template-columns: minmax(0, 1fr) 5.2rem;
  }

  .days {
    grid-column: 1 / -1;
    margin-block-end: 0.5rem;
  }

  .headings :last-child {
    display: none;
  }
}
