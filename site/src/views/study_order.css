.sharing {
  margin: 0 0 0.5rem;
  color: var(--shared-text);
}

ol {
  margin: 0 -0.5rem;
  padding: 0;
  outline: none;
}

.step {
  display: flex;
  align-items: center;
  gap: 0.5rem;
  padding: 0 0.5rem;
}

.step.shared { background: var(--shared); }

.position {
  min-width: 1.1rem;
  color: var(--muted-foreground);
  font-size: 0.8rem;
  text-align: end;
}

.about {
  display: flex;
  flex: 1;
  flex-wrap: wrap;
  align-items: baseline;
  gap: 0 0.5rem;
  padding: 0.45rem 0;
}

/* A long "9999.75 of 10000 h left" wraps, so that it fits a phone. */
.step .hours {
  flex: none;
  max-width: min(8rem, 22vw);
  text-align: end;
  white-space: normal;
}

.about small { font-size: 0.72rem; }
.ready { color: var(--reach); }
.serves { color: var(--shared-text); }

/* With many goals the lanes squeeze together, so that the names keep their room. */
.lanes {
  display: flex;
  align-self: stretch;
  max-width: 6rem;
}

.lane {
  position: relative;
  width: 1rem;
}

.lane::before,
.lane::after {
  position: absolute;
  left: 50%;
}

.lane.running::before {
  content: "";
  width: 4px;
  height: 100%;
  translate: -50%;
  background: var(--line);
}

.lane.stop::after {
  content: "";
  top: 50%;
  box-sizing: border-box;
  width: 13px;
  height: 13px;
  translate: -50% -50%;
  border: 3px solid var(--line);
  border-radius: 50%;
  background: var(--card);
}

.lane.terminus::before { height: 50%; }

.lane.terminus::after {
  border-radius: 3px;
  background: var(--line);
}
