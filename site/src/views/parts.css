.skill-link {
  justify-self: start;
  max-width: 100%;
  font-weight: 600;
  text-align: start;
  white-space: normal;
  overflow-wrap: anywhere;
}

.skill-link:hover,
.skill-link[aria-current="true"] {
  text-decoration: underline;
  text-underline-offset: 0.2em;
}

.word {
  display: inline-block;
  text-decoration: inherit;
}

.practiced {
  color: var(--reach);
  font-weight: 600;
  white-space: nowrap;
}
