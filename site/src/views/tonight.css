h2 {
  min-width: 13.5rem;
  margin: 0;
  font-size: 1.1rem;
  font-weight: 800;
  text-align: center;
}

.cards {
  display: grid;
  grid-template-columns: repeat(3, minmax(0, 1fr));
  gap: var(--gutter);
}

@media (width < 58rem) {
  .cards {
    grid-template-columns: minmax(0, 1fr);
  }
}
