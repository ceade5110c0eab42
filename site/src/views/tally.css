.tally {
  display: flex;
  flex-direction: column;
  gap: 0.8rem;
  padding-block-start: 0;
}

.picture {
  aspect-ratio: 36 / 11;
  max-height: 11rem;
  width: calc(100% + 2.2rem);
  margin-inline: -1.1rem;
  border-block-end: 2px solid var(--ink);
  isolation: isolate;
}

.caption {
  max-width: 70%;
  overflow: hidden;
  background: var(--stage);
  text-overflow: ellipsis;
  white-space: nowrap;
}

.tally .balloon {
  position: relative;
  align-self: center;
  margin-block-start: -1.6rem;
  padding: 0.3rem 1.1rem;
  border: 2px solid var(--on-color);
  border-radius: 1.2rem;
  background: #fff;
  color: var(--on-color);
  font-weight: 700;
}

.balloon::before {
  content: "";
  position: absolute;
  inset: -8px auto auto 56%;
  width: 12px;
  height: 12px;
  border: solid var(--on-color);
  border-width: 2px 0 0 2px;
  background: inherit;
  rotate: 45deg;
}

.figures {
  display: grid;
  grid-template-columns: repeat(3, 1fr);
  gap: 0.5rem;
  margin: 0;
  text-align: center;
}

.figures div {
  display: flex;
  flex-direction: column-reverse;
  justify-content: start;
}

dt {
  color: var(--muted-foreground);
  font-size: 0.8rem;
  font-weight: 400;
}

dd {
  margin: 0;
  font-size: 1.4rem;
  font-variant-numeric: tabular-nums;
  font-weight: 800;
}

/* The column is reversed, so this comes last. */
.if-slow {
  order: -1;
  font-size: 0.8rem;
  font-weight: 700;
}

form {
  display: grid;
  grid-template-columns: 4.7rem minmax(0, 1fr) auto;
  gap: 0.4rem;
}

.hint {
  grid-column: 1 / -1;
  font-size: 0.85rem;
}

label {
  color: var(--muted-foreground);
  font-size: 0.85rem;
  font-weight: 400;
}

.helper {
  display: grid;
  gap: 0.8rem;
  padding-block-start: 0.8rem;
  border-block-start: 2px dashed var(--stage);
}

.who {
  display: flex;
  align-items: center;
  justify-content: space-between;
  gap: 0.5rem;
}

.who h4 {
  margin: 0;
  font-weight: 800;
  overflow-wrap: anywhere;
}

.who .figures {
  display: block;
  flex: none;
}
