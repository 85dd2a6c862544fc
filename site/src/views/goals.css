.goal-item { flex: 1; }

.goal-row {
  display: flex;
  align-items: center;
  gap: 0.5rem;
}

.goal-row::before {
  content: "";
  flex: none;
  width: 13px;
  height: 13px;
  border-radius: 3px;
  background: var(--line);
}

.name { flex: 1; }
.actions { display: flex; }

.offer {
  display: flex;
  flex-wrap: wrap;
  align-items: center;
  gap: 0.25rem 0.75rem;
  padding: 0.6rem 0.75rem;
  border-radius: 9px;
  background: var(--known);
}

.offer button { background: var(--reach); color: var(--card); }

.offer p {
  flex: 1;
  margin: 0;
  overflow-wrap: anywhere;
}

.delay { flex-basis: 100%; overflow-wrap: anywhere; }
.cut-short { margin: 0; }
