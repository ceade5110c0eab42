.slider {
  display: grid;
  grid-template-columns: 4.2rem minmax(0, 1fr) 5.4rem;
  align-items: center;
  gap: 0 0.6rem;
}

input {
  --primary: var(--stage);
  --ring: var(--stage);

  width: 100%;
  accent-color: var(--stage);
}

output {
  font-variant-numeric: tabular-nums;
  font-weight: 700;
  text-align: end;
}

small {
  grid-column: 2 / -1;
}

.row p {
  flex: 1 1 14rem;
}
