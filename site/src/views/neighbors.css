fieldset {
  display: grid;
  gap: 0.3rem;
  min-width: 0;
  margin: 0 0 0.5rem;
  padding: 0;
  border: 0;
}

legend {
  margin: 0 0 0.25rem;
  padding: 0;
  color: var(--muted-foreground);
  font-size: 0.8rem;
  font-weight: 400;
}

/* The name has first call on its row, and the details go below if they don't fit beside it. */
.neighbor,
.details {
  display: flex;
  flex-wrap: wrap;
  align-items: center;
  justify-content: end;
  gap: 0.15rem 0.5rem;
}

.neighbor {
  padding: 0.35rem 0.65rem;
  border: 1.5px solid var(--track);
  border-radius: 9px;
  background: var(--card);
}

.is-within_reach { border-color: var(--reach); }
.is-known { border-color: var(--known); background: var(--known); color: var(--reach); }
.spare { border-style: dashed; background: none; }

.name { flex: auto; }
.outlook { color: var(--muted-foreground); }

/* A long price takes two lines, so that it fits in a narrow row. */
.difference:has(span) {
  flex-direction: column;
  gap: 0;
  height: auto;
}
