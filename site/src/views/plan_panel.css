aside {
  grid-area: plan;
  display: grid;
  grid-template-columns: minmax(0, 1fr);
  grid-auto-rows: max-content;
  gap: 0.75rem;
  padding: 1rem 1.25rem;
  overflow-y: auto;
  border-left: 1px solid var(--border);
  outline: none;
  background: var(--card);
}

.total {
  margin: 0;
  font: 700 2.4rem / 1.1 var(--font-heading);
}

.total small {
  color: var(--muted-foreground);
  font: 400 1rem var(--font-sans);
  letter-spacing: 0;
}

.pace {
  display: flex;
  align-items: center;
  gap: 0.4rem;
  margin: 0;
  color: var(--muted-foreground);
}

.pace input {
  width: 4rem;
  height: 1.75rem;
  min-height: 0;
  padding: 0 0.4rem;
}

.listing { padding: 0; }
