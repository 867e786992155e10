.table-top {
  display: grid;
  grid-template-columns: minmax(0, 1fr) 19rem;
  gap: 1.25rem 2rem;
  align-items: start;
  max-width: 76rem;
  margin-inline: auto;
  padding: 1.25rem 2rem 4rem;
  background: none;
}

header {
  grid-column: 1 / -1;
  display: flex;
  flex-wrap: wrap;
  gap: 0.75rem 2rem;
  align-items: center;
  justify-content: space-between;
}

hgroup { flex: 1 1 22rem }
h1 { color: var(--chalk); font: italic 400 2.125rem/1.1 var(--serif) }
hgroup p { color: var(--chalk-faint) }

main {
  --edge: 2.5rem;
  display: grid;
  grid-template-columns: minmax(0, 1fr);
  gap: 1.75rem;
  padding: 2rem var(--edge) 2.5rem;
  background: var(--paper);
  color: var(--ink);
  box-shadow: 0 1px 2px #0006, 0 18px 40px #0005;
}

.part-heading {
  display: flex;
  flex-wrap: wrap;
  gap: 0.25rem 1rem;
  align-items: center;
  justify-content: space-between;
  padding-bottom: 0.4rem;
  border-bottom: 1.5px solid var(--ink);
}

h2.caption { display: flex; gap: 0.6rem; align-items: center; font-size: 0.8125rem }
h2 span { width: 1.4rem; border: 1.5px solid; letter-spacing: 0; text-align: center }
.part-heading p { color: var(--ink-faint); font: italic 0.9375rem var(--serif) }

@media screen and (max-width: 58rem) {
  .table-top { display: flex; flex-direction: column; align-items: stretch; padding: 1rem 0.5rem 0 }
  header { padding-inline: 0.5rem }
  main { --edge: 1rem; padding-top: 1.25rem }
}

@media print {
  .table-top { display: block; padding: 0 }
  main { --edge: 0rem; display: block; padding: 0; box-shadow: none }
  section { margin-top: 1.5rem }
  .part-heading { break-after: avoid }
}
