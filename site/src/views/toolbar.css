/* Without their icons, the buttons fit on one row of a phone. */
@media (max-width: 30rem) {
  .toolbar { --gap: 0.35rem }
  button { flex: auto; padding-inline: 0.5rem }
  button :global(svg) { display: none }
}
