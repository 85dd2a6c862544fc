section {
  grid-area: map;
  display: grid;
  grid-template: minmax(0, 1fr) auto / minmax(0, 1fr);
  background: var(--paper);
}

.frame { position: relative; }

.frame :global(.zoomable-frame) {
  border-radius: 0;
  background: none;
}

path { fill: none; }

.track {
  stroke: var(--track);
  stroke-width: 1.5;
}

.track.spare { stroke-dasharray: 4 4; }
.track.traveled { stroke: color-mix(in srgb, var(--reach) 45%, var(--paper)); }
.track.near { stroke: var(--foreground); }
.track.covered { stroke: none; }

.goal-line {
  stroke: var(--line);
  stroke-width: 3.5;
}

@media (prefers-reduced-motion: no-preference) {
  .goal-line {
    transition: d 0.3s, stroke-width 0.4s;
    @starting-style { stroke-width: 0; }
  }
}

.fork rect {
  fill: var(--card);
  stroke: var(--muted-foreground);
}

.fork text {
  fill: var(--foreground);
  font-size: 10px;
  font-weight: 700;
  text-anchor: middle;
}

.legend {
  display: flex;
  flex-wrap: wrap;
  gap: 0.15rem 1.1rem;
  margin: 0;
  padding: 0.4rem 1.25rem 0.6rem;
  color: var(--muted-foreground);
  font-size: 0.78rem;
}

.legend li {
  display: flex;
  align-items: center;
  gap: 0.35rem;
}

.legend li::before {
  content: "";
  box-sizing: border-box;
  width: 1.15rem;
  height: 0.75rem;
  border: 1.5px solid var(--foreground);
  border-radius: 4px;
  background: var(--card);
}

.legend .hint { color: var(--foreground); font-style: italic; }
.legend .hint::before { content: none; }
.legend .known::before { border-color: transparent; background: var(--known); }
.legend .within-reach::before { border: 2.5px solid var(--reach); }
.legend .shared::before { background: var(--shared); }
.legend .other-branch::before { height: 0; border: 0; border-top: 2px dashed; border-radius: 0; }

/* Where there's room, the legend shares the bottom of the frame with the zoom buttons. */
@media (width >= 50rem) {
  .frame,
  .legend { grid-area: 1 / 1; }

  .legend {
    z-index: 1;
    place-self: end start;
    border-top-right-radius: 9px;
    background: var(--paper);
  }
}
