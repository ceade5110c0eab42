/* It stays in view, so that Undo is at hand wherever a change was made. */
header {
  --gap: 0.15rem;

  position: sticky;
  top: 0;
  z-index: 5;
  display: flex;
  align-items: center;
  justify-content: space-between;
  gap: 0.5rem;
  margin-inline: -0.5rem;
  padding: 0.6rem 0.5rem;
  background: var(--dotted-paper);
}

hgroup {
  min-width: 0;
}

.row {
  flex-wrap: nowrap;
}

p {
  margin: 0;
  color: var(--primary-text);
  font-size: 0.7rem;
  font-weight: 700;
  letter-spacing: 0.12em;
  text-transform: uppercase;
}

h1 {
  margin: 0;
  overflow: hidden;
  font-size: clamp(1.1rem, 4vw, 1.6rem);
  font-weight: 800;
  text-overflow: ellipsis;
  white-space: nowrap;
}

@media (width < 30rem) {
  p {
    display: none;
  }

  h1 {
    max-height: 2.4em;
    line-height: 1.2;
    white-space: normal;
  }
}
