ol { margin: 0; padding: 0; list-style: none }

li {
  display: flex;
  gap: 0.25rem 0.9rem;
  align-items: center;
  margin: 0;
  padding-block: 0.6rem;
  border-bottom: 1px solid var(--ruling);
  font-size: 1.125rem;
  break-inside: avoid;
}

li > div { flex: 1; min-width: 0; overflow-wrap: anywhere }
.promise { display: flex; gap: 0.5rem; align-items: center }
.promise :global(.ghost) { flex: none; color: var(--ink-faint) }
.wording { font: 700 1.1875rem/1.3 var(--serif) }
.fate { color: var(--ink-faint); font: 0.9375rem/1.4 var(--serif) }
a { color: var(--pen); text-decoration: underline }

.withdrawn .wording { color: var(--ink-faint); text-decoration: line-through 2px var(--red) }
.withdrawn :global(.stamp) { opacity: 0.35 }
.none-found { padding-top: 0.75rem; font: italic 1.0625rem/1.5 var(--serif) }

@media (max-width: 36rem) {
  li { flex-wrap: wrap; justify-content: end }
  li > div { flex-basis: 80% }
}
