/* A card is wide enough for its three buttons, unless the screen itself is narrower. */
.episodes {
  display: grid;
  grid-template-columns: repeat(auto-fill, minmax(min(22rem, 100%), 1fr));
  gap: 0.7rem;
  margin-block-start: 0.3rem;
}

article {
  display: flex;
  flex-direction: column;
  gap: 0.4rem;
  padding: 0.7rem 0.8rem 0.5rem;
  border: 1.5px solid var(--border);
  border-radius: var(--radius);
}

article.complete {
  border-color: var(--complete);
  background: var(--safe-soft);
}

header {
  display: flex;
  align-items: baseline;
  justify-content: space-between;
}

h3 {
  margin: 0;
  font-size: 1rem;
  font-weight: 800;
}

small,
.counts {
  color: var(--muted-foreground);
}

p {
  font-size: 0.85rem;
}

.progress {
  font-weight: 600;
}

.tiles {
  display: grid;
  grid-template-columns: repeat(auto-fill, minmax(0.65rem, 1fr));
  gap: 2px;
}

.tile {
  min-width: 0.65rem;
  height: 0.95rem;
  border: 1px solid color-mix(in srgb, var(--ink) 55%, transparent);
  border-radius: 1px;
  background-color: var(--stage, var(--sheet));
  transition: background-color 0.5s;
}

footer {
  display: flex;
  flex-wrap: wrap;
  gap: 0.3rem;
  margin-block-start: auto;
}

.add {
  display: flex;
  align-items: center;
  justify-content: center;
  gap: 0.4rem;
  min-height: 4rem;
  border: 2px dashed var(--input);
  border-radius: var(--radius);
  font-weight: 700;
}

.add:hover {
  background: var(--selected);
}
