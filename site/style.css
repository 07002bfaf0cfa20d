@import "stet/look";

@palette { color: #35573f; gray: warm }

/* The almanac is printed on cream paper, whatever the device's theme. */
:root {
  color-scheme: light;
  --paper: #f8f1de;
  --paper-light: #fdf9ec;
  --paper-dark: #efe5ca;
  --ink: #2f2a20;
  --faded-ink: #665b45;
  --rule: #d3c5a0;
  --green: #2b4634;
  --red: #9a3426;

  --background: var(--paper);
  --card: var(--paper-light);
  --popover: var(--paper-light);
  --muted: var(--paper-dark);
  --secondary: var(--paper-dark);
  --accent: var(--paper-dark);
  --foreground: var(--ink);
  --muted-foreground: var(--faded-ink);
  --border: var(--rule);
  --radius: 3px;
  --font-size: 17px;
  --font-sans: "Iowan Old Style", "Palatino Linotype", Palatino, Georgia, "Liberation Serif", serif;
  --font-heading: var(--font-sans);
}

h1, h2, h3 { font-weight: 400; letter-spacing: 0 }
h1, h2, h3, p, figure { margin: 0 }

.rubric {
  color: var(--red);
  font-size: 0.76rem;
  letter-spacing: 0.18em;
  text-transform: uppercase;
}

.plate { padding: 1.1rem clamp(0.6rem, 2vw, 1.3rem); border: 1px solid var(--rule); background: var(--paper-light) }
figcaption, .aside { color: var(--faded-ink); font-size: 0.9rem; font-style: italic; text-align: center; text-wrap: balance }
figcaption { margin-top: 0.5rem }
.leader { flex: 1; min-width: 1rem; border-bottom: 1px dotted var(--faded-ink) }
.caution { color: var(--red); font-size: 0.95rem; text-align: center; text-wrap: balance }
.verdict { font-size: 1.25rem; line-height: 1.3; text-align: center }
.verdict strong { color: var(--green); font-size: 1.7em; font-weight: 700 }

.figures { display: flex; margin: 0; text-align: center }
.figures div { flex: 1 }
.figures div + div { border-left: 1px solid var(--rule) }
.figures dt { color: var(--faded-ink); font-size: 0.72rem; letter-spacing: 0.15em; text-transform: uppercase }
.figures dd { margin: 0; font-size: 1.35rem }

/* A table cuts nothing off. Its figures have the width that they need, and its names wrap in the rest. */
.data-table table { table-layout: auto; min-width: 0 }
.data-table th.numeric, .data-table th.numeric :is(button, span) { height: auto; text-align: right; white-space: normal }
.data-table td.wrap { min-width: 5.5rem; overflow-wrap: anywhere }
.data-table td.wrap:has(.sprig) { min-width: 8rem }
.data-table th:last-child button { margin-inline-end: 0; padding-inline-end: 0 }
.data-table .table-actions button { margin-inline: 0 }

/* A narrow table's rows become cards. From this width on, rows fit beside the contents. */
@media screen and (min-width: 1020px) {
  .data-table.in-pane { container-type: normal }
  .data-table th + th, .data-table td + td { padding-inline-start: 0.4rem }
}

.book { display: grid; grid-template-columns: 15rem minmax(0, 1fr); align-items: start }
.book > main { padding: 1.6rem clamp(1rem, 3.2vw, 3rem) 3rem }

.sample-notice {
  margin: -0.9rem 0 0.9rem;
  color: var(--faded-ink);
  font-size: 0.88rem;
  font-style: italic;
  text-align: center;
}

@media (max-width: 760px) {
  :root { scroll-padding-top: 4rem }
  .book { display: block }
}

@media print {
  :root { print-color-adjust: exact; --background: white }
  .book { display: block }
  .book > main { padding: 0 }
  .book .data-table { margin-inline: 0; padding-inline: 0 }
  .screen-only, .book-leaf:has(.letter) > header { display: none !important }
}
