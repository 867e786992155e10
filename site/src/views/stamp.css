.stamp {
  display: inline-block;
  padding: 0.2rem 0.55rem;
  border: 4px double;
  border-radius: 5px;
  color: var(--stamp-ink);
  font: 800 0.875rem/1.2 var(--font-sans);
  letter-spacing: 0.1em;
  text-transform: uppercase;
  white-space: nowrap;
  rotate: -4deg;
}

.ink-cut_short { rotate: 2.5deg }
.ink-never_reached { rotate: -2deg }
.ink-no_section, .ink-nothing_left { border: 2px dashed; rotate: 1.5deg }
.ink-no_section::before, .ink-nothing_left::before { content: "⚑ " / "" }

/* Fine, uneven streaks make the ink look as if it came off rubber. */
@media screen {
  .stamp {
    mask-image: repeating-linear-gradient(118deg, #000 0 5px, #000a 6px, #000 7px 15px, #000b 17px);
  }
}

@media screen and (prefers-reduced-motion: no-preference) {
  .stamp { animation: come-down 220ms ease-in }
}

@keyframes come-down { from { opacity: 0; scale: 1.25 } }

.ring {
  display: inline-grid;
  flex: none;
  place-items: center;
  width: 1.6em;
  height: 1.6em;
  border: 1.5px solid;
  border-radius: 50%;
  font: 700 0.8em/1 var(--font-sans);
}

.indent { margin-right: 0.25em; color: var(--ink-faint) }
