.sample {
  display: block;
  width: 100%;
  height: 100%;
}

.inked {
  stroke: var(--on-color);
  stroke-linecap: round;
  stroke-linejoin: round;
  stroke-width: 1.8;
}

.shadows {
  fill: #9283d6;
  mix-blend-mode: multiply;
}

.lights {
  mix-blend-mode: screen;
}

.cat {
  position: absolute;
  inset: auto 0.6rem 0.5rem auto;
  width: 8rem;
}

.cushion {
  fill: var(--complete);
}

.aside {
  stroke: var(--ink);
}

@media (prefers-reduced-motion: no-preference) {
  .sleeper {
    transition: translate 0.4s cubic-bezier(0.3, 1.5, 0.6, 1);
  }
}
