.letter {
  --bouquet-size: 11rem;
  --sprig-size: 1.4rem;
  display: grid;
  gap: 0.8rem;
  width: 100%;
  max-width: 42rem;
  margin-inline: auto;
  padding: 1.8rem clamp(1.3rem, 6vw, 4rem) 2.6rem;
  outline: 1px solid var(--rule);
  outline-offset: -9px;
  box-shadow: 0 6px 24px #5a472022;
  font-size: 1.08rem;
  line-height: 1.45;
  overflow-wrap: anywhere;
}

.greeting { font-size: 1.5rem; font-style: italic }
.opening::first-letter { float: left; padding: 0.08em 0.08em 0 0; color: var(--red); font-size: 3.2em; line-height: 0.78 }
ul { margin: 0; padding: 0 4%; list-style: none }
li { display: flex; align-items: center; gap: 0.5rem; margin: 0 }
strong { white-space: nowrap }
.leader { height: 0.7em }
.farewell { text-align: right }
.farewell i { display: block; color: var(--green); font-size: 1.4rem }

@media print { .letter { box-shadow: none; font-size: 11pt } }
