@import "stet/look";

@palette { color: #5b45c9 }

/* The page is laid out as a comic is, in inked frames with gutters between them. */
:root {
  --radius: 6px;
  --font-size: 15px;
  --gutter: 0.9rem;
  --font-heading: "Avenir Next", "Segoe UI", "Liberation Sans", system-ui, sans-serif;

  --paper: light-dark(#f8f2e6, #17151f);
  --sheet: light-dark(#fffdf8, #211e2c);
  --ink: light-dark(#231f38, #8b84a8);
  --dotted-paper:
    radial-gradient(color-mix(in srgb, var(--ink) 9%, transparent) 1px, transparent 1.3px) 0 0 / 9px 9px,
    var(--paper);
  --background: var(--sheet);
  --secondary: light-dark(#ece7f7, #2e2a40);
  --on-color: #231f38;
  --caption: #ffe48a;

  --flats: #f6b93b;
  --shading: #9b87f0;
  --complete: #4cc79a;
  --effects: #f277b0;
  --safe-soft: light-dark(#e2f6ea, #182e29);
  --risk-soft: light-dark(#ffe9e2, #38201f);
}

body {
  min-height: 100dvh;
  background: var(--dotted-paper);
}

.page {
  max-width: 78rem;
  margin-inline: auto;
  padding: 0 clamp(0.7rem, 2.5vw, 1.75rem) 4rem;
}

.page > main {
  display: grid;
  grid-template-columns: minmax(0, 1fr);
  gap: var(--gutter);
}

.frame {
  position: relative;
  padding: 2.5rem 1.1rem 1rem;
  border: 2px solid var(--ink);
  border-radius: 3px;
  background-color: var(--sheet);
}

.frame p {
  margin: 0;
}

/* The narrator's box, in a frame's corner. */
.caption {
  position: absolute;
  inset: -2px auto auto -2px;
  margin: 0;
  padding: 0.25rem 0.7rem;
  border: 2px solid var(--ink);
  border-start-start-radius: 3px;
  background: var(--caption);
  color: var(--on-color);
  font-size: 0.75rem;
  font-weight: 800;
  letter-spacing: 0.07em;
  line-height: 1.3;
  text-transform: uppercase;
}

.caption.is-trial {
  background: var(--on-color);
  color: var(--caption);
}

[data-stage="flats"] { --stage: var(--flats) }
[data-stage="shading"] { --stage: var(--shading) }
[data-stage="effects"] { --stage: var(--effects) }

/* Says what the colors in a drawing mean. */
.key {
  display: flex;
  flex-wrap: wrap;
  gap: 0.2rem 1rem;
  margin: 0;
  padding: 0;
  color: var(--muted-foreground);
  font-size: 0.8rem;
}

.key li {
  display: flex;
  align-items: center;
  gap: 0.35rem;
  margin: 0;
}

@media (width >= 44rem) {
  .frame > .key {
    position: absolute;
    inset: 0.6rem 1.1rem auto auto;
  }
}

dialog {
  width: min(36rem, 100% - 1.5rem);
  border: 2px solid var(--ink);
  background: var(--sheet);
}

fieldset .row {
  column-gap: 1.2rem;
}

/* A row of short fields in a form. */
.fields {
  display: grid;
  grid-template-columns: repeat(auto-fit, minmax(6rem, 1fr));
  align-items: start;
  gap: 0.7rem;
}

/* The masthead covers the top of the window. */
:root {
  scroll-padding-block-start: 4.5rem;
}

[role="tablist"] {
  margin: 0;
  border-block-end: 2px solid var(--ink);
  box-shadow: none;
}

[role="tab"] {
  font-size: 1rem;
  font-weight: 800;
}

[role="tabpanel"] {
  padding: 0;
}

.side-by-side {
  display: grid;
  grid-template-columns: repeat(auto-fit, minmax(min(26rem, 100%), 1fr));
  gap: var(--gutter);
}
