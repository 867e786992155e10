.title {
  display: flex;
  flex-wrap: wrap;
  gap: 0.25rem 1rem;
  align-items: baseline;
  justify-content: space-between;
  margin-bottom: 0.6rem;
}

h2 { font: 700 1.375rem/1.2 var(--serif); letter-spacing: 0.14em; text-transform: uppercase }
.title p { color: var(--pen); font: italic 0.9375rem var(--serif) }

.boxes { display: grid; grid-template-columns: 4fr 3fr 3.25fr 5.25fr; border: 1px solid }
.box { position: relative; min-width: 0; padding: 0.5rem 0.75rem; border: 1px solid }

input {
  width: 100%;
  padding: 0;
  border: 0;
  border-bottom: 1px dotted var(--ink-faint);
  border-radius: 0;
  background: none;
  box-shadow: none;
  color: var(--pen);
  font: 700 1.375rem/1.3 var(--typed);
  text-overflow: ellipsis;
}

.beside { position: absolute; top: 1.6rem; right: 0.75rem }
.below { margin-top: 0.25rem }
input::placeholder { color: var(--ink-faint); font-weight: 400; opacity: 0.7 }
small { display: block; margin-top: 0.25rem; color: var(--ink-faint) }

@media screen and (max-width: 74rem) {
  .boxes { grid-template-columns: 1fr 1fr }
}

@media (max-width: 36rem) {
  .boxes { grid-template-columns: 1fr 1fr }
  .box { padding-inline: 0.5rem }
  label { letter-spacing: 0.03em }
  .beside { right: 0.5rem; padding-inline: 0.4rem }
  .box:is(:first-child, :last-child) { grid-column: 1 / -1 }
}

@media print {
  input::placeholder { opacity: 0 }
}
