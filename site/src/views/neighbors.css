fieldset {
  display: grid;
  gap: 0.3rem;
  min-width: 0;
  margin: 0 0 0.5rem;
  padding: 0;
  border: 0;
}

legend {
  margin: 0 0 0.25rem;
  padding: 0;
  color: var(--muted-foreground);
  font-size: 0.8rem;
  font-weight: 400;
}

.neighbor {
  display: flex;
  align-items: center;
  gap: 0.5rem;
  padding: 0.35rem 0.65rem;
  border: 1.5px solid var(--track);
  border-radius: 9px;
  background: var(--card);
}

.is-within_reach { border-color: var(--reach); }
.is-known { border-color: var(--known); background: var(--known); color: var(--reach); }
.spare { border-style: dashed; background: none; }

.name { flex: 1; }
.outlook { color: var(--muted-foreground); }

/* A long price takes two lines, so that the skill's name keeps its room. */
.difference:has(span) {
  flex-direction: column;
  gap: 0;
  height: auto;
}
