.script { --margin: 3.5rem; --gutter: 1rem; --lengths: 3rem; font: 1.125rem/1.5 var(--serif) }

/* A sentence is a button that looks like plain text. */
button { all: unset; display: flow-root; cursor: pointer }
button:focus-visible { outline: 2px solid var(--pen) }

.line { display: grid; grid-template-columns: var(--margin) minmax(0, 1fr) var(--lengths) }
.line > * { padding-block: 0.2rem }
.line > :first-child { border-right: 3px double #d79a8f }
.line > :nth-child(2) { padding-left: var(--gutter); overflow-wrap: anywhere }
.line:not(.heading) + .paragraph > *, .finish > * { padding-top: 0.8rem }
.heading > * { padding-top: 1.1rem }
.adding > * { padding-block: 0 }
.adding > div { margin-left: -0.5rem }
.heading > div { display: flex; flex-wrap: wrap; gap: 0.25rem 0.5rem; align-items: center }

/* A heading's button has its own column, so that it stays under the finger when the stamp changes. */
.heading { grid-template-columns: var(--margin) minmax(0, 1fr) minmax(var(--lengths), auto) }
.heading > :nth-child(3) { align-self: start }

.item .words:first-child::before { content: "• " }

time { font: 0.875rem/1.7rem var(--typed) }
h3 { margin-right: 0.5rem; font: 700 1.25rem/1.4 var(--serif) }
h4 { margin: 0 0.5rem 0 0; font: italic 700 1.0625rem/1.4 var(--serif) }
i, .unheard { color: var(--ink-faint) }
.unheard time { color: var(--red) }
small { color: var(--ink-faint); font: 0.75rem/1.7rem var(--typed); text-align: right }

/* A hold is a hatched box. Its outline still shows where a printer leaves out the hatching. */
.hold { outline: 1.5px dashed var(--pen); outline-offset: -3px; background: var(--hatching) }
.line > .hold { padding-block: 0.5rem }
.hold .sentence { width: 100%; color: var(--pen); font: 700 0.9375rem/1.4 var(--typed) }
:is(.unheard, .struck) .hold { outline-color: var(--ink-faint) }
.unheard .hold .sentence { color: inherit }
.struck .hold { background: none }

.figure { color: var(--pen) }
:is(.unheard, .struck) .figure { color: inherit }

.struck .words { color: var(--ink-faint); text-decoration: line-through 2px var(--red) }
.struck time { color: var(--red); font-style: italic }
.struck small { text-decoration: line-through }

@media screen {
  .adding + .heading > * { padding-top: 0.4rem }
}

@media (hover: hover) {
  .sentence:hover .words { background: #f6e3a8 }
  .sentence:hover + small { color: var(--red); font-weight: 700 }
}

/* The rule starts inside a sentence, and reaches across the margin to both edges of the paper. */
.bell, .light-rule {
  position: relative;
  display: flex;
  align-items: center;
  margin-block: 0.4rem;
  margin-left: calc(-1 * (var(--edge) + var(--margin) + var(--gutter)));
  margin-right: calc(-1 * (var(--edge) + var(--lengths)));
  color: var(--ink);
}

/* A rule above a sentence's first word mustn't cover the times in its margins. */
.words:first-child:empty { display: inline-block }

.bell { scroll-margin-top: 40vh }
:is(.bell, .light-rule)::before { content: ""; width: calc(var(--edge) - 0.6rem) }
:is(.bell, .light-rule)::after { content: ""; flex: 1 }
.bell::before, .bell::after { border-top: 7px solid }
.light-rule::before, .light-rule::after { border-top: 1px solid }
.light-rule { margin-block: 0.2rem; color: var(--violet) }

:is(.bell, .light-rule) .caption {
  display: flex;
  gap: 0.4rem;
  align-items: center;
  padding-inline: 0.6rem;
  background: var(--paper);
}

.bell .caption { font-size: 0.9375rem }

@media (max-width: 36rem) {
  .script { --margin: 3rem; --gutter: 0.6rem; --lengths: 2.4rem; font-size: 1.0625rem }
}

@media print {
  .line { break-inside: avoid }
  .heading { break-after: avoid }
}
