.notes {
  display: flex;
  flex-wrap: wrap;
  gap: 0 0.9rem;
  align-items: center;
  padding-right: 0.6rem;
  color: var(--ink-faint);
}

.room { color: var(--green); font: italic 700 0.9375rem var(--serif) }
.overrun { color: var(--red) }
.flag { color: var(--violet) }
.flag::before { content: "⚑ " / "" }

label { display: flex; gap: 0.4rem; align-items: center; margin-left: auto; color: inherit }

input {
  width: 3.75rem;
  height: auto;
  min-height: 0;
  padding: 0.1rem 0.25rem;
  border: 0;
  border-bottom: 1px dotted var(--ink-faint);
  border-radius: 0;
  background: var(--paper);
  box-shadow: none;
  color: var(--pen);
  font: 700 1rem/1.3 var(--typed);
}

button { color: var(--ink-faint); font-family: var(--font-sans) }
.unread { color: var(--amber); font: 0.9375rem/1.4 var(--serif) }
