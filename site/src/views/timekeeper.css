aside {
  position: sticky;
  top: 1rem;
  display: flex;
  flex-direction: column;
  gap: 0.75rem;
  height: min(100dvh - 7.5rem, 52rem);
  color: var(--chalk);
}

.reading { display: flex; gap: 0.75rem; align-items: baseline; justify-content: space-between }
.reading strong { font: 400 3rem/1 var(--serif); font-variant-numeric: lining-nums tabular-nums }
.reading span { color: #9fe0b4; font: italic 1.375rem var(--serif) }
.reading.over span { color: #ffab9e }

.cutting { display: flex; flex-wrap: wrap; gap: 0.5rem; align-items: center }
.cutting p { flex-basis: 100%; color: var(--chalk-faint) }

/* On a narrow screen, the panel is a bar along the bottom. */
@media (max-width: 58rem) {
  aside {
    inset: auto auto 0;
    z-index: 2;
    display: grid;
    grid-template-columns: 1fr auto;
    gap: 0.5rem;
    height: auto;
    margin-inline: -0.5rem;
    padding: 0.6rem 0.75rem 0.75rem;
    background: var(--baize);
    box-shadow: 0 -4px 12px #0004;
  }

  .reading { gap: 0.5rem; justify-content: start }
  .reading strong { font-size: 1.75rem }
  .reading span { font-size: 1rem }
  .cutting { grid-area: 1 / 2 }
  .cutting p { display: none }
}
