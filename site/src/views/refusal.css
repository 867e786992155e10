small { display: block; padding-top: 0.25rem; color: var(--red); font: 700 0.8125rem/1.4 var(--font-sans) }
.refusal { flex-basis: 100% }
.floating { position: relative; z-index: 1; height: 0; pointer-events: none }
.floating small { background: var(--paper) }
