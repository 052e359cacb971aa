.advice { display: grid; gap: 0.5rem }

.note {
  display: flex;
  flex-wrap: wrap;
  align-content: start;
  align-items: start;
  gap: 0.25rem 0.75rem;
  min-height: 5.5rem;
}

.note p { flex: 1; margin: 0; line-height: 1.35 }
.note strong { display: block }
.note .verdict { flex-basis: 100%; color: var(--doubt); font-weight: 700 }
.note .settled { color: var(--wall) }
.rival { flex: none; width: 5.5rem; outline: 1.5px dashed var(--faded-ink) }

.questions { display: flex; align-items: center; gap: 0.4rem }

/* Its width doesn't depend on its words, so the buttons stay put when the warning goes. */
.questions span {
  flex: 0 1 4.75rem;
  color: var(--faded-ink);
  font-size: 0.92rem;
  font-style: italic;
  line-height: 1.05;
}

.questions button {
  flex: 1;
  padding-inline: 0.4rem;
  border: 1.5px solid var(--wall);
  background: none;
}

.questions button:hover { background: var(--secondary) }
.questions .unsure { border-style: dashed }
