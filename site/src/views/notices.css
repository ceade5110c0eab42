.notice {
  display: flex;
  flex-wrap: wrap;
  align-items: center;
  justify-content: space-between;
  gap: 0.4rem 1rem;
  padding: 0.4rem 0.5rem 0.4rem 1rem;
  border: 2px dashed var(--ink);
  border-radius: 3px;
  background: var(--selected);
}

p {
  flex: 1 1 18rem;
  margin: 0;
}

ul {
  display: grid;
  flex: 0 1 24rem;
  gap: 0.3rem;
  margin: 0;
  padding: 0;
}

li {
  display: flex;
  align-items: center;
  justify-content: space-between;
  gap: 0.7rem;
  margin: 0;
  overflow-wrap: anywhere;
}

li button {
  flex: none;
}

.urgent {
  border-color: var(--destructive);
  background: var(--risk-soft);
}
