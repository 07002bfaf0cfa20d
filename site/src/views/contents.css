.contents {
  --sprig-size: 1.15rem;
  --ring: #e6c878;
  position: sticky;
  top: 0;
  z-index: 5;
  display: flex;
  flex-direction: column;
  height: 100dvh;
  padding: 1.3rem 0 0.8rem 0.7rem;
  overflow-y: auto;
  background: linear-gradient(to left, #0003, transparent 0.8rem), var(--green);
  color: #f1e9d0;
}

a { color: inherit; text-decoration: none }
.title { max-width: 10rem; padding-inline: 0.7rem; font-size: 1.4rem; line-height: 1.1 }
.title i { color: #e6c878; font-size: 0.8em }
.fold { display: none }
nav { display: flex; flex: 1; flex-direction: column }

h2 {
  margin: 1.1rem 0.7rem 0.25rem;
  color: #e6c878;
  font-size: 0.68rem;
  letter-spacing: 0.18em;
  text-transform: uppercase;
}

nav > a:first-child { margin-top: 0.8rem }
.open-wedding { font-size: 1.1rem; font-style: italic; letter-spacing: 0; line-height: 1.15; text-transform: none; overflow-wrap: anywhere }

nav a, nav button {
  display: flex;
  align-items: center;
  justify-content: start;
  gap: 0.45rem;
  min-height: 1.85rem;
  padding: 0.1rem 1rem 0.1rem 0.7rem;
  border-radius: 3px 0 0 3px;
  outline-offset: -2px;
  font-size: 0.98rem;
  line-height: 1.15;
}

nav a:hover, nav button:hover { background: #fff2 }
nav a[aria-current] { background: var(--paper); color: var(--ink) }
nav p { padding-inline: 0.7rem; font-size: 0.9rem; font-style: italic; opacity: 0.75 }
.name { flex: 1; overflow-wrap: anywhere }
.mark { font-size: 0.82rem; white-space: nowrap }
.short { padding: 0.1rem 0.3rem; border-radius: 3px; background: #f0c9ae; color: #70200f; font-size: 0.72rem }
footer { display: grid; margin-top: auto; padding-top: 1rem; font-style: italic }

@media (max-width: 760px) {
  .contents {
    display: grid;
    grid-template-columns: 1fr auto;
    align-items: center;
    height: auto;
    max-height: 100dvh;
    padding: 0.5rem;
    background: var(--green);
  }

  .title { max-width: none; font-size: 1.15rem }
  .fold { display: block }
  nav { display: none; grid-column: 1 / -1 }
  .unfolded nav { display: flex }
  nav a, nav button { min-height: 2.5rem }
}

@media print { .contents { display: none } }
