.chart { position: relative; flex: 1; margin-bottom: 0.75rem }

.block, .held {
  position: absolute;
  inset: var(--from) 0.4rem auto 3rem;
  height: calc(var(--size) - 2px);
}

.held {
  border: 1.5px dashed var(--pen);
  background: var(--hatching), #23479a1f;
  pointer-events: none;
}

.block {
  overflow: hidden;
  background: #cfd3c2;
  color: var(--ink);
  text-decoration: none;
}

.block.promised {
  background: color-mix(in srgb, var(--stamp-ink) 9%, var(--paper));
  box-shadow: inset 6px 0 var(--stamp-ink);
}

.block.subheading { left: 5.3rem; outline: 1px solid var(--baize) }
.block:hover .name { text-decoration: underline }

.legend {
  display: flex;
  gap: 0.35rem;
  align-items: center;
  height: min(2rem, 100%);
  padding-inline: 0.8rem 0.5rem;
}

.name {
  flex: 1;
  overflow: hidden;
  font: 0.9375rem var(--serif);
  text-overflow: ellipsis;
  white-space: nowrap;
}

.promised .name { font-weight: 700 }
.legend .caption { color: var(--stamp-ink); font-size: 0.625rem; letter-spacing: 0.03em }
.sliver .legend { display: none }

.light-rule {
  position: absolute;
  inset: var(--from) 0 auto;
  border-top: 1.5px solid #b08ae6;
  color: #cdb4f2;
  pointer-events: none;
}

.light-rule .caption { position: absolute; bottom: 0.2rem }

/* A shadow lies over whatever comes after the bell. */
.too-late {
  position: absolute;
  inset: var(--from) 0 0;
  border-top: 4px solid var(--brass);
  background: repeating-linear-gradient(135deg, #17332c26 0 5px, #17332c40 5px 7px);
  pointer-events: none;
}

.too-late a {
  position: absolute;
  bottom: calc(100% + 0.4rem);
  width: 2.75rem;
  color: var(--brass);
  text-decoration: none;
  pointer-events: auto;
}

@media (prefers-reduced-motion: no-preference) {
  .block, .held, .light-rule, .too-late {
    transition: 450ms ease;
    transition-property: inset, height, width, background-color, box-shadow;
  }
}

/* In the bar along the bottom of a narrow screen, time runs from left to right. */
@media (max-width: 58rem) {
  .chart { grid-column: 1 / -1; height: 2.25rem; margin: 0 }

  .block, .held {
    inset: 0.2rem auto 0.2rem var(--from);
    width: calc(var(--size) - 2px);
    height: auto;
  }

  .block.subheading { inset: 0.2rem auto 0.6rem var(--from) }
  .block.promised { box-shadow: inset 0 -5px var(--stamp-ink) }
  .legend { justify-content: center; padding: 0 0 4px }
  .name, .legend .caption, .light-rule .caption, .too-late a { display: none }
  .light-rule { inset: 0 auto 0 var(--from); border-top: 0; border-left: 1.5px solid #b08ae6 }
  .too-late { inset: 0 0 0 var(--from); border-top: 0; border-left: 4px solid var(--brass) }
}
