@import "stet/look";

@palette { color: #35573f; gray: warm }

/* The almanac is printed on cream paper, whatever the device's theme. */
:root {
  color-scheme: light;
  --paper: #f8f1de;
  --paper-light: #fdf9ec;
  --paper-dark: #efe5ca;
  --ink: #2f2a20;
  --faded-ink: #665b45;
  --rule: #d3c5a0;
  --green: #2b4634;
  --red: #9a3426;

  --background: var(--paper);
  --card: var(--paper-light);
  --popover: var(--paper-light);
  --muted: var(--paper-dark);
  --secondary: var(--paper-dark);
  --accent: var(--paper-dark);
  --foreground: var(--ink);
  --muted-foreground: var(--faded-ink);
  --border: var(--rule);
  --radius: 3px;
  --font-size: 17px;
  --font-sans: "Iowan Old Style", "Palatino Linotype", Palatino, Georgia, "Liberation Serif", serif;
  --font-heading: var(--font-sans);
}

h1, h2, h3 { font-weight: 400; letter-spacing: 0 }
h1, h2, h3, p, figure { margin: 0 }

.rubric {
  color: var(--red);
  font-size: 0.76rem;
  letter-spacing: 0.18em;
  text-transform: uppercase;
}
