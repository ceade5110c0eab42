.notice {
  display: flex;
  flex-wrap: wrap;
  align-items: center;
  justify-content: space-between;
  gap: 0.4rem 1rem;
  padding: 0.4rem 0.5rem 0.4rem 1rem;
  border: 2px dashed var(--ink);
  border-radius: 3px;
  background: var(--selected);
}

p {
  flex: 1 1 18rem;
  margin: 0;
}

.urgent {
  border-color: var(--destructive);
  background: var(--risk-soft);
}
