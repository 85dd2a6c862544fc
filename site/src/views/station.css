.station {
  --fill: var(--paper);
  --edge: var(--track);
  --ink: var(--muted-foreground);
  --marker: var(--foreground);
  cursor: pointer;
  outline: none;
}

.planned { --fill: var(--card); --edge: var(--foreground); --ink: var(--foreground); }
.is-known { --fill: var(--known); --edge: var(--known); --ink: var(--reach); --marker: var(--reach); }

.is-within_reach {
  --fill: var(--card);
  --edge: var(--reach);
  --ink: var(--foreground);
  --marker: var(--reach);
}

.shared { --fill: var(--shared); }
.goal { --fill: var(--line); --ink: var(--card); }
.goal:not(.is-within_reach) { --edge: var(--line); }

.box {
  fill: var(--fill);
  stroke: var(--edge);
  stroke-width: 1.25;
  transition: fill 0.25s, stroke 0.25s;
}

.is-within_reach .box { stroke-width: 3; }

.halo {
  fill: var(--foreground);
  fill-opacity: 0;
}

.station:hover .halo { fill-opacity: 0.1; }
.station[aria-current="true"] .halo { fill-opacity: 0.1; stroke: var(--foreground); stroke-width: 2; }
.station:focus-visible .halo { stroke: var(--ring); stroke-width: 4; }

text {
  dominant-baseline: central;
  font-weight: 600;
  text-anchor: middle;
}

.name {
  fill: var(--ink);
  font-size: 14px;
}

.progress .whole { fill: var(--card); stroke: var(--reach); }
.progress .done { fill: var(--reach); }

.marker circle {
  fill: var(--marker);
  stroke: var(--paper);
  stroke-width: 1.5;
}

.marker text {
  fill: var(--card);
  font-size: 11px;
}
