form {
  display: grid;
  grid-template-columns: minmax(0, 1fr) minmax(0, 1.2fr) minmax(0, 1.2fr) auto;
  align-items: end;
  gap: 0.5rem;
}

form button {
  align-self: end;
}

form p {
  grid-column: 1 / -1;
}

.list {
  max-height: 12rem;
  overflow-y: auto;
}

@media (width < 36rem) {
  form {
    grid-template-columns: repeat(2, minmax(0, 1fr));
  }

  form > :is(:first-child, button) {
    grid-column: 1 / -1;
  }
}
