section {
  grid-area: center;
  display: grid;
  grid-template: minmax(0, 1fr) / minmax(0, 1fr) auto minmax(19rem, 0.9fr) auto minmax(0, 1fr);
  padding: 0 1rem;
  border-top: 1px solid var(--border);
  outline: none;
}

section > :global(svg) {
  align-self: center;
  width: 1.5rem;
  height: 1.5rem;
  color: var(--muted-foreground);
}

.side {
  padding: 0.75rem 0.25rem;
  overflow-y: auto;
}

header {
  display: flex;
  align-items: center;
  justify-content: space-between;
  min-height: 2rem;
}

h3 {
  margin: 0;
  font: 700 1.1rem var(--font-heading);
}

article {
  display: flex;
  flex-direction: column;
  gap: 0.35rem;
  margin: 0.9rem 0;
  padding: 0.6rem 1rem 1rem;
  overflow-wrap: anywhere;
  border: 2px solid var(--line, var(--foreground));
  border-top-width: 8px;
  border-radius: 14px;
  background: var(--card);
  box-shadow: 0 6px 16px -8px #0004;
}

/* Only the words scroll, so that the buttons always show. */
.words {
  display: grid;
  gap: 0.35rem;
  overflow-y: auto;
}

h2 {
  margin: 0;
  font: 700 1.6rem / 1.15 var(--font-heading);
}

p { margin: 0; }
.note { font: italic 1.05rem var(--font-heading); }
.effort { color: var(--muted-foreground); }
.effort strong { color: var(--foreground); }
.effort :global(.practiced) { display: block; }

footer {
  display: flex;
  flex-wrap: wrap;
  gap: 0.4rem;
  margin-top: auto;
  padding-top: 0.4rem;
}

footer button {
  flex: auto;
  padding-inline: 0.5rem;
}

@media (width < 44rem) {
  section { grid-template: none / minmax(0, 1fr); }
  section > :global(svg) { display: none; }
  article { order: -1; margin-bottom: 0.5rem; }
  .side { padding: 0 0 0.5rem; }
}
