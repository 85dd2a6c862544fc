.calendar {
  display: grid;
  grid-template-columns: minmax(0, 1fr);
  gap: 0.9rem;
  outline: none;
}

header,
li {
  display: flex;
  align-items: baseline;
  justify-content: space-between;
  gap: 0.5rem;
  padding: 0.2rem 0;
}

header { border-bottom: 1px solid var(--border); }

h3 {
  margin: 0;
  font: 700 1.05rem var(--font-heading);
}

.done { color: var(--reach); }

p { margin: 0.2rem 0 0; }
ol { margin: 0; padding: 0; }

.about {
  display: flex;
  flex-wrap: wrap;
  align-items: baseline;
  gap: 0 0.5rem;
}
