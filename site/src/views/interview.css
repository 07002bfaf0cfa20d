.questions { margin: 0; padding: 0; list-style: none }
.questions li { margin: 0 }

.closed-question {
  display: flex;
  align-items: baseline;
  gap: 0.5rem;
  width: 100%;
  padding: 0.5rem 0.4rem;
  font-size: 1.02rem;
  text-align: start;
}

.closed-question:hover { background: var(--paper-dark) }
.topic { flex: none }
.whose { color: var(--faded-ink); font-size: 0.62rem; font-style: normal; letter-spacing: 0.12em; text-transform: uppercase }
.rubric { display: block; margin-bottom: 0.25rem; font-size: 0.66rem }
.answer { color: var(--green); font-weight: 700; text-align: end; overflow-wrap: anywhere }
.unanswered, .unanswered .answer { color: var(--faded-ink); font-style: italic; font-weight: 400 }

.open-question {
  margin-block: 0.5rem;
  padding: 1.1rem 1.2rem 1.2rem;
  border: 1px solid var(--rule);
  background: var(--paper-light);
  box-shadow: 0 2px 10px #5a47201a;
}

li:first-child .open-question { margin-top: 0 }
h2 { font-size: 1.4rem; line-height: 1.2 }
.aside { margin-top: 0.6rem }
.open-question p { margin-block: 0.3rem 1rem; color: var(--faded-ink); font-size: 0.95rem; font-style: italic; line-height: 1.35 }
