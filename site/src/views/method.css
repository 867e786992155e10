dl { display: block; columns: 18rem; column-gap: 2rem; margin: 0.75rem 0 0 }
div { padding-bottom: 0.75rem; break-inside: avoid }
dt { color: var(--ink) }
dd { margin: 0; font: 0.9375rem/1.4 var(--serif) }
