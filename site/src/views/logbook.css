.work::before {
  content: "";
  display: inline-block;
  width: 0.65rem;
  height: 0.85rem;
  margin-inline-end: 0.5rem;
  border: 1px solid var(--ink);
  background: var(--stage, var(--sheet));
  vertical-align: -0.1rem;
}

.actions {
  display: flex;
  justify-content: end;
}

.actions button {
  margin-inline: 0;
}
