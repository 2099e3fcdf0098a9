math {
  font-family: "STIX Two Math", "Cambria Math", "Latin Modern Math", "DejaVu Math TeX Gyre",
    "Noto Sans Math", math;
}

.ink-0 { --ink: light-dark(#1559c7, #9cc2ff) }
.ink-1 { --ink: light-dark(#b23c0a, #ffb48a) }
.ink-2 { --ink: light-dark(#b3195f, #ff9fc9) }
.ink-3 { --ink: light-dark(#7331c9, #d2b3ff) }
.ink-4 { --ink: light-dark(#08704a, #7fe0b8) }

.matched {
  padding: 0.2em 0.16em;
  border-radius: 0.22em;
  background: var(--highlighter);
}

.filled {
  margin: 0.04em;
  padding: 0.1em;
  border-radius: 0.18em;
  background: color-mix(in srgb, var(--ink) 7%, var(--card));
  color: var(--ink);
}

.blank {
  margin: 0.06em;
  padding: 0.16em 0.24em;
  border: 1.5px dashed var(--ink);
  border-radius: 0.2em;
  background: color-mix(in srgb, var(--ink) 9%, transparent);
  color: var(--ink);
  font-family: var(--font-sans);
}

.any-trig { font-style: italic }
.pending { color: var(--primary-text) }

/* Paper can't scroll, so a long formula shrinks to fit its container, with room for an "=". */
@media print {
  math { font-size: min(1em, (100cqi - 2.5rem) / var(--width)) }
}
