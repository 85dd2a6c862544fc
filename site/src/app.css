.app {
  display: grid;
  grid-template: auto minmax(0, 1fr) / minmax(0, 1fr);
  height: 100dvh;
}

header {
  display: flex;
  flex-wrap: wrap;
  align-items: center;
  gap: 0.5rem;
  padding: 0.6rem 1.25rem;
  border-bottom: 1px solid var(--border);
  background: var(--card);
}

h1 {
  display: flex;
  align-items: center;
  gap: 0.5rem;
  margin: 0 0.75rem 0 0;
  font-size: 1.3rem;
}

.blank {
  display: grid;
  place-content: center;
  justify-items: center;
  gap: 1rem;
  padding: 2rem;
  background: var(--paper);
  text-align: center;
}

.blank h2 { font: 700 2.2rem var(--font-heading); }
.blank p { max-width: 28rem; font-size: 1.05rem; }

.panels {
  display: grid;
  grid-template:
    "map plan" minmax(0, 1fr)
    "center plan" clamp(18rem, 31dvh, 21rem)
    / minmax(0, 1fr) var(--plan-width);
}

@media (width < 70rem) or (height < 36rem) {
  .app { height: auto; min-height: 100dvh; }
  .panels { grid-template: "map" max(45svh, 17rem) "center" auto "plan" 1fr / minmax(0, 1fr); }
}

@media (width < 44rem) {
  header { padding-inline: 1rem; }
  h1 { flex-basis: 100%; margin: 0; }
}
