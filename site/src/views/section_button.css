button { color: var(--ink-faint); font-family: var(--font-sans) }

/* On a phone it stacks its words and uses the paper's edge, to leave room for the widest stamp. */
@media (max-width: 36rem) {
  button {
    width: 3.75rem;
    height: auto;
    margin-right: -0.7rem;
    padding: 0.25rem;
    line-height: 1.2;
    white-space: normal;
  }

  button :global(svg) { display: none }
}
