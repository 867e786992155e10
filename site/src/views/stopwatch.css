blockquote {
  margin: 1rem 0;
  padding: 1rem 0;
  border: solid var(--ink);
  border-width: 1.5px 0;
  color: var(--ink);
  font: clamp(1.0625rem, 2.5vw, 1.4375rem)/1.55 var(--serif);
}

.dial { min-width: 5ch; color: var(--pen); font: 700 2.25rem var(--typed) }
