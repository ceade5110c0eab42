.weekdays {
  display: grid;
  grid-template-columns: repeat(7, minmax(0, 1fr));
  gap: 2px;
}

.weekdays button {
  min-width: 0;
  padding-inline: 0;
  color: var(--muted-foreground);
  font-size: 0.75rem;
}

.weekdays [aria-pressed="true"] {
  background: var(--stage);
  color: var(--on-color);
  font-weight: 700;
}
