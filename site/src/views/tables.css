.ledger { border: 0; border-radius: 0; background: none; box-shadow: none }

.ledger :global(table) { table-layout: auto; min-width: 0 }
.ledger :global(:is(table, tr, th, td)) { background: none }

.ledger :global(:is(th, td)) {
  height: auto;
  padding: 0.35rem 0 0.35rem 0.6rem;
  border-color: var(--ruling);
}

.ledger :global(:is(th, td):first-child) { padding-left: 0 }
.ledger :global(td) { color: var(--ink); font: 1rem/1.35 var(--serif); white-space: normal }
.figures :global(td:first-child) { color: var(--pen) }
.subheading { color: var(--ink-faint); font-style: italic }

.total {
  display: flex;
  justify-content: space-between;
  padding-block: 0.35rem;
  border-top: 1px solid;
  border-bottom: 3px double;
  font: 700 1rem var(--serif);
}
