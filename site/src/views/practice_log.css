.fields {
  display: grid;
  grid-template-columns: 6rem minmax(0, 1fr);
  gap: 0.75rem;
}

section {
  margin-top: 1rem;
  padding-top: 0.75rem;
  border-top: 1px solid var(--border);
  outline: none;
}

h3 {
  margin: 0;
  font: 600 1em var(--font-sans);
}

.entries {
  max-height: 14rem;
  margin: 0;
  padding: 0;
  overflow-y: auto;
}

.entry {
  display: flex;
  align-items: center;
  gap: 0.5rem;
  padding: 0.25rem 0.25rem 0.25rem 0;
}

time { flex: 1; }
