.fortnight {
  --track-height: 3.6rem;

  position: relative;
  display: grid;
  grid-auto-columns: minmax(0, 1fr);
  grid-auto-flow: column;
  gap: 2px;
  font-size: 0.65rem;
  text-align: center;
}

/* Only the first letter of the weekday has room to show. */
.day > span {
  display: block;
  overflow: hidden;
  color: var(--muted-foreground);
  font-size: 0;
}

.day > span::first-letter {
  font-size: 0.65rem;
}

.track {
  display: flex;
  align-items: end;
  height: var(--track-height);
  border-block-end: 2px solid var(--ink);
}

[data-kind="waiting"] .track,
[data-kind="waiting"] .swatch {
  background: repeating-linear-gradient(135deg, color-mix(in srgb, var(--ink) 28%, transparent) 0 1.5px, transparent 1.5px 5px);
}

[data-kind="unlogged"] .track::before {
  content: "?";
  flex: 1;
  color: var(--muted-foreground);
}

.bar {
  display: flex;
  flex: 1;
  align-items: end;
  justify-content: center;
  border-radius: 3px 3px 0 0;
  background: var(--stage);
  color: var(--on-color);
  font-weight: 700;
}

:is([data-kind="waiting"], [data-kind="extra"]) .bar {
  background: color-mix(in srgb, var(--stage) 45%, var(--sheet));
  color: var(--foreground);
}

.overlay {
  position: absolute;
  inset: 0 0 auto;
  height: calc(var(--track-height) - 2px);
  pointer-events: none;
}

.pace {
  position: absolute;
  inset-inline: 0;
}

.pace,
.dashes {
  border-block-start: 2px dashed var(--ink);
}

.swatch,
.dashes {
  width: 1.1rem;
}

.swatch {
  height: 0.8rem;
  background: linear-gradient(90deg, var(--flats) 33%, var(--shading) 0 67%, var(--effects) 0);
}
