.word-shapes {
  display: grid;
  gap: 1.25rem;
  margin-top: 1.5rem;
  scroll-margin-top: 1rem;
}

.shapes {
  display: grid;
  grid-template-columns: repeat(2, minmax(0, 1fr));
  gap: 1.1rem 0.55rem;
}

.shape {
  position: relative;
  display: grid;
  grid-template-columns: auto minmax(0, 1fr);
  align-content: start;
  gap: 0.3rem 0.5rem;
  padding: 0.7rem;
  border: 2px dashed var(--outline);
  border-radius: 0.9rem;
  cursor: pointer;
}

.shape:hover {
  border-color: var(--sound-mark);
}

.shape:has(:checked) {
  border: 2px solid var(--sound-mark);
  background: color-mix(in srgb, var(--sound-mark) 9%, var(--paper));
  box-shadow: 0 3px 0 var(--sound-mark);
}

.shape strong {
  grid-column: 2;
}

.about {
  display: grid;
  grid-column: 1 / -1;
  gap: 0.2rem;
}

.examples {
  font: 1.1rem / 1.3 var(--font-reading);
}
