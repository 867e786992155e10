.script { --margin: 3.5rem; --gutter: 1rem; font: 1.125rem/1.5 var(--serif) }

.line { display: grid; grid-template-columns: var(--margin) minmax(0, 1fr) }
.line > * { padding-block: 0.2rem }
.line > :first-child { border-right: 3px double #d79a8f }
.line > :last-child { padding-left: var(--gutter); overflow-wrap: anywhere }
.line:not(.heading) + .paragraph > *, .finish > * { padding-top: 0.8rem }
.heading > * { padding-top: 1.1rem }
.item .words:first-child::before { content: "• " }

time { font: 0.875rem/1.7rem var(--typed) }
h3 { font: 700 1.25rem/1.4 var(--serif) }
i, .unheard { color: var(--ink-faint) }
.unheard time { color: var(--red) }

/* The rule starts inside a sentence, and reaches across the margin to both edges of the paper. */
.bell {
  display: flex;
  align-items: center;
  margin: 0.4rem calc(-1 * var(--edge)) 0.4rem calc(-1 * (var(--edge) + var(--margin) + var(--gutter)));
  color: var(--ink);
}

.bell::before, .bell::after { content: ""; border-top: 7px solid }
.bell::before { width: calc(var(--edge) - 0.6rem) }
.bell::after { flex: 1 }

.bell .caption {
  display: flex;
  gap: 0.4rem;
  align-items: center;
  padding-inline: 0.6rem;
  background: var(--paper);
  font-size: 0.9375rem;
}

@media (max-width: 36rem) {
  .script { --margin: 3rem; --gutter: 0.6rem; font-size: 1.0625rem }
}
