@import "stet/look";

@palette { color: #1f7a55; gray: warm; buttons: ink }

/* The page is drawn like a transit map. Green is for progress, gold is for a step that several
   goals share, and every other color belongs to a goal's line. */
:root {
  --font-heading: "Iowan Old Style", Charter, Georgia, "Liberation Serif", serif;
  --plan-width: clamp(23.5rem, 27vw, 27rem);
  --paper: light-dark(#f7f3ea, #171614);
  --track: light-dark(#cfc7b6, #47433c);
  --reach: light-dark(#17724c, #62d3a0);
  --known: light-dark(#dcecdd, #1b3228);
  --shared: light-dark(#fff1c2, #3a3014);
  --shared-text: light-dark(#7a5700, #ecc964);
}

.line-1 { --line: light-dark(#cf4127, #ff8468); }
.line-2 { --line: light-dark(#2465c7, #74acff); }
.line-3 { --line: light-dark(#8445bd, #c599f2); }
.line-4 { --line: light-dark(#087d8a, #4fcddb); }
.line-5 { --line: light-dark(#c22f7e, #fa8cc4); }
.line-6 { --line: light-dark(#8a5a2b, #d9a873); }

.hours {
  color: var(--muted-foreground);
  font-variant-numeric: tabular-nums;
  white-space: nowrap;
}

/* On the right, a toast would cover the steps that are being ticked off. */
.toasts { --toasts-inset: auto auto 1rem 1rem; }

/* Where the panels fill the window, toasts hang from the gap in the top bar, and stop short of the
   lower panel. */
@media (width >= 70rem) and (height >= 36rem) {
  .toasts {
    --toasts-inset: 0 var(--plan-width) auto auto;
    max-height: 50dvh !important; /* The widget sets a larger one. */
    padding: 0.5rem;
    overflow-y: auto;
  }
}

dialog h2 {
  font: 700 1.4rem var(--font-heading);
  overflow-wrap: anywhere;
}
