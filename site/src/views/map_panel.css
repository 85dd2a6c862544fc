section {
  grid-area: map;
  display: grid;
  grid-template: minmax(0, 1fr) auto / minmax(0, 1fr);
  background: var(--paper);
}

.frame { position: relative; }

.frame :global(.zoomable-frame) {
  border-radius: 0;
  background: none;
}

/* The zoom buttons hang below the frame, beside the legend, so that they cover no skill. */
.frame :global(.zoomable-buttons) { inset-block: calc(100% + 0.25rem) auto; }

path { fill: none; }

.track {
  stroke: var(--track);
  stroke-width: 1.5;
}

.track.spare { stroke-dasharray: 4 4; }
.track.traveled { stroke: color-mix(in srgb, var(--reach) 45%, var(--paper)); }
.track.near { stroke: var(--foreground); }
.track.covered { stroke: none; }

.goal-line {
  stroke: var(--line);
  stroke-width: 3.5;
}

@media (prefers-reduced-motion: no-preference) {
  .goal-line {
    transition: d 0.3s, stroke-width 0.4s;
    @starting-style { stroke-width: 0; }
  }
}

.fork rect {
  fill: var(--card);
  stroke: var(--muted-foreground);
}

.fork text {
  fill: var(--foreground);
  font-size: 10px;
  font-weight: 700;
  text-anchor: middle;
}

.legend {
  margin: 0;
  padding-block: 0.25rem;
  padding-inline: 1.25rem 0;
  color: var(--muted-foreground);
  font-size: 0.78rem;
}

/* This keeps the zoom buttons' place clear. */
.legend::before {
  content: "";
  float: inline-end;
  width: 7rem;
  height: 2rem;
}

.legend li {
  display: inline-flex;
  align-items: center;
  gap: 0.35rem;
  margin: 0.1rem 0;
  margin-inline-end: 1.1rem;
  vertical-align: top;
}

.legend li::before {
  content: "";
  box-sizing: border-box;
  width: 1.15rem;
  height: 0.75rem;
  border: 1.5px solid var(--foreground);
  border-radius: 4px;
  background: var(--card);
}

.legend .hint { color: var(--foreground); font-style: italic; }
.legend .hint::before { content: none; }
.legend .known::before { border-color: transparent; background: var(--known); }
.legend .within-reach::before { border: 2.5px solid var(--reach); }
.legend .shared::before { background: var(--shared); }
.legend .other-branch::before { height: 0; border: 0; border-top: 2px dashed; border-radius: 0; }
