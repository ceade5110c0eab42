.weeks {
  display: grid;
  grid-auto-columns: minmax(0, 1fr);
  grid-auto-flow: column;
}

.week {
  position: relative;
  display: grid;
  grid-template: 1fr 0.45rem auto 1.2rem / minmax(0, 1fr);
  align-items: stretch;
  gap: 0;
  border-radius: 6px;
  font-size: 0.75rem;
  text-align: center;
}

/* The radio button can't be seen, but it covers its column to take the clicks and the keys. */
.week input {
  position: absolute;
  inset: 0;
  z-index: 1;
  width: 100%;
  height: 100%;
  margin: 0;
  opacity: 0;
  cursor: pointer;
}

.week:hover {
  background-color: var(--secondary);
}

.week:has(:checked) {
  background-color: var(--selected);
  box-shadow: inset 0 0 0 2px var(--ring);
}

.week:has(:focus-visible) {
  box-shadow: inset 0 0 0 3px var(--foreground);
}

.past .complete {
  border-color: var(--input);
  background: var(--secondary);
  color: var(--muted-foreground);
}

.next::before {
  content: "Now";
  position: absolute;
  inset: 0 auto 2.85rem -1px;
  padding-inline-start: 0.3rem;
  border-inline-start: 2px dashed var(--ink);
  font-size: 0.7rem;
  font-weight: 700;
}

/* Every pile has the same room, so the page below stays still while the forecast changes. */
.pile {
  display: flex;
  flex-direction: column-reverse;
  align-items: center;
  gap: 2px;
  height: calc(6 * (1.1rem + 5px) + 1.3rem);
  padding: 0 3px 2px;
  border-block-end: 2px solid var(--ink);
}

.block,
.swatch {
  border: 1.5px solid color-mix(in srgb, var(--complete) 75%, var(--ink));
  border-radius: 0.55rem;
  background: var(--safe-soft);
}

.block {
  width: 100%;
  font-size: 0.7rem;
  font-variant-numeric: tabular-nums;
  font-weight: 600;
  line-height: 1.1rem;
}

.swatch {
  width: 1.2rem;
  height: 0.75rem;
}

.complete {
  border-color: var(--ink);
  background: var(--complete);
  color: var(--on-color);
}

.late {
  border: 1.5px dashed var(--destructive);
  background: var(--risk-soft);
  color: var(--destructive);
}

[data-status="on_break"] {
  background-image: repeating-linear-gradient(135deg, #f6b93b55 0 5px, transparent 5px 10px);
}

.pile :global(svg) {
  order: 1;
}

/* A band under a week has the color of each stage that has a helper then. */
.helpers {
  display: grid;
}

.helpers span {
  background: var(--stage);
}

.swatch.help {
  height: 0.45rem;
  border: 0;
  border-radius: 0;
  background: linear-gradient(90deg, var(--flats) 33%, var(--shading) 0 67%, var(--effects) 0);
}

.day {
  color: var(--muted-foreground);
  font-variant-numeric: tabular-nums;
}

.month,
.more {
  font-weight: 700;
}

.detail {
  display: flex;
  flex-wrap: wrap;
  align-items: center;
  justify-content: space-between;
  gap: 0.5rem 1rem;
  margin-block-start: 0.6rem;
}

.detail p {
  flex: 1 1 20rem;
  overflow-wrap: anywhere;
}

/* A narrow screen has room for all the weeks, but not for their numbers. */
@media (width < 56rem) {
  .week {
    border-radius: 3px;
  }

  .pile {
    height: 7rem;
    padding-inline: 1px;
  }

  .block {
    height: 0.8rem;
    border-radius: 3px;
  }

  .block,
  .day {
    font-size: 0;
  }

  .next::before {
    inset-block-end: 1.85rem;
  }

  .month,
  .more {
    justify-self: center;
    font-size: 0.6rem;
  }

  .pile :global(svg) {
    max-width: 100%;
  }
}
