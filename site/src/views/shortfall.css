.shortfall { display: grid; gap: 0.55rem; padding: 1rem 1.2rem 1.2rem; border: 1px solid #d8b199; background: #f9e9d6 }
.reason { max-width: none }
h2 { color: var(--red); font-size: 1.35rem; line-height: 1.1 }
h3 { margin-top: 0.4rem; font-size: 1.1rem }
small { display: block; color: var(--faded-ink); font-size: 0.82rem; font-style: italic; font-weight: 400 }

.remedy, .offer {
  height: auto;
  padding: 0.4rem 0.7rem;
  border: 1px solid var(--rule);
  background: var(--paper-light);
  line-height: 1.15;
  text-align: start;
  white-space: normal;
}

.remedy:hover, .offer:hover { border-color: var(--green); background: #e3e8cc }
.remedy { flex-wrap: wrap; justify-content: space-between; min-height: 2.6rem; border-color: var(--green); color: var(--green) }
.offers { display: grid; grid-template-columns: repeat(auto-fill, minmax(12.5rem, 1fr)); gap: 0.35rem }
.offer { justify-content: start; padding-inline: 0.45rem; font-size: 0.88rem }
.chosen-substitute { --sprig-size: 2rem; display: flex; align-items: center; gap: 0.7rem; padding: 0.4rem 0.7rem; background: var(--paper-light) }
.chosen-substitute p { flex: 1 }
