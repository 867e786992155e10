.notes {
  display: flex;
  flex-wrap: wrap;
  gap: 0.25rem 0.9rem;
  align-items: center;
  padding-right: 0.6rem;
  color: var(--ink-faint);
}

.unread { color: var(--amber); font: 0.9375rem/1.4 var(--serif) }
