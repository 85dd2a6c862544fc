.basics {
  display: grid;
  grid-template-columns: minmax(0, 1fr) 6rem;
  gap: 0.75rem;
}

.picker {
  display: grid;
  gap: 0.35rem;
}

.picker > span { font-weight: 500; }
.more { justify-self: start; align-self: start; }
.delete { margin-right: auto; }
