.sight-words {
  display: grid;
  gap: 1.25rem;
  margin-top: 1.5rem;
  scroll-margin-top: 1rem;
}

.common {
  display: flex;
  flex-wrap: wrap;
  gap: 0.45rem;
}

.common label {
  align-items: center;
  padding: 0.45rem 0.85rem 0.45rem 0.7rem;
  border: 2px solid transparent;
  border-radius: 2rem;
  background: var(--paper);
  font: 1.1rem / 1.3 var(--font-reading);
  cursor: pointer;
}

.common input {
  margin-block: 0;
}

.common label:has(:checked) {
  border-color: var(--heart);
  background: color-mix(in srgb, var(--heart) 10%, var(--paper));
}

.word-list {
  display: grid;
  align-content: start;
  gap: 0.4rem;
}

/* An adult may type a sight word of any length. */
.waiting {
  overflow-wrap: anywhere;
}
