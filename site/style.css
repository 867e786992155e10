@import "stet/look";

@palette { color: #1f4d40; gray: warm }

/* The page is a paper form on a green baize table. Each view's own styles are beside its file. */
:root {
  --baize: #17332c;
  --chalk: #f1ecdd;
  --chalk-faint: #b4c4b9;
  --brass: #e6bf6a;

  --paper: #fbf7ec;
  --ruling: #d8ceb6;
  --ink: #211e19;
  --ink-faint: #6b6354;
  --pen: #23479a;
  --red: #b3261e;
  --amber: #9a5800;
  --green: #1c6b3f;
  --violet: #5f3a96;
  --hatching: repeating-linear-gradient(45deg, #23479a1f 0 2px, transparent 2px 7px);

  --serif: "Iowan Old Style", Charter, "Palatino Linotype", Georgia, "Liberation Serif", serif;
  --typed: "Courier Prime", "Liberation Mono", ui-monospace, Menlo, Consolas, monospace;
  --font-sans: "Helvetica Neue", Helvetica, Arial, sans-serif;
  --font-heading: var(--serif);
  --radius: 3px;
}

body { background: var(--baize); color: var(--ink) }
h1, h2, h3, p { margin: 0 }

/* The small capitals that are printed on the blank form. */
.caption {
  font: 700 0.6875rem/1.4 var(--font-sans);
  letter-spacing: 0.11em;
  text-transform: uppercase;
}

/* Each verdict has its own ink, wherever it's shown. */
.ink-heard { --stamp-ink: var(--green) }
.ink-cut_short { --stamp-ink: var(--amber) }
.ink-never_reached { --stamp-ink: var(--red) }
.ink-nothing_left, .ink-no_section { --stamp-ink: var(--violet) }

/* A button that lies on the table, and not on the paper. */
.on-baize { border: 1px solid #ffffff47; background: none; color: var(--chalk); box-shadow: none }
.on-baize:enabled:hover { background: #ffffff1a }
.on-baize:focus-visible { outline: 2px solid var(--brass); outline-offset: 2px }

.on-baize.brass {
  border-color: var(--brass);
  background: var(--brass);
  color: var(--ink);
  font-weight: 700;
}

.on-baize.brass:hover { background: #f2d28b }

.floating-panel { font-size: 0.875rem }
button.link { color: var(--pen); font-size: 0.8125rem; text-decoration: underline }

/* A dialog is a slip of the same paper. */
dialog.slip {
  width: 46rem;
  max-width: calc(100vw - 1rem);
  background: var(--paper);
  color: var(--ink);
}

dialog.slip h2 { font: 700 1.5rem var(--serif) }
:root:has(:modal) { overflow: hidden }

/* This keeps a focused sentence from hiding behind the timekeeper's bar. */
@media (max-width: 58rem) {
  :root { scroll-padding-bottom: 7rem }
}

@media print {
  :root { --baize: white; --paper: white; font-size: 13px }
  .screen-only { display: none !important }
}

@page { margin: 16mm }
