.title {
  display: flex;
  flex-wrap: wrap;
  gap: 0.25rem 1rem;
  align-items: baseline;
  justify-content: space-between;
  margin-bottom: 0.6rem;
}

h2 { font: 700 1.375rem/1.2 var(--serif); letter-spacing: 0.14em; text-transform: uppercase }
.title p { color: var(--pen); font: italic 0.9375rem var(--serif) }

/* The ink shows through the gaps, which rules the boxes however they wrap. */
.boxes {
  display: grid;
  grid-template-columns: 9fr 4.5fr 7fr;
  gap: 1px;
  border: 2px solid var(--ink);
  background: var(--ink);
}

.box { position: relative; min-width: 0; padding: 0.5rem 0.75rem; background: var(--paper) }

input {
  width: 100%;
  padding: 0;
  border: 0;
  border-bottom: 1px dotted var(--ink-faint);
  border-radius: 0;
  background: none;
  box-shadow: none;
  color: var(--pen);
  font: 700 1.5rem var(--typed);
}

.beside { position: absolute; top: 1.6rem; right: 0.75rem }
#speaker { padding-right: 5.5rem; text-overflow: ellipsis }
input::placeholder { color: var(--ink-faint); font-weight: 400; opacity: 0.7 }
small { display: block; margin-top: 0.25rem; color: var(--ink-faint) }
[role="alert"] { color: var(--red); font-weight: 700 }

@media (max-width: 36rem) {
  .boxes { grid-template-columns: 1fr 2fr }
  .box:first-child { grid-column: 1 / -1 }
}
