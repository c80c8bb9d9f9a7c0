.setup {
  display: grid;
  grid-template-columns: minmax(0, 1fr) clamp(18rem, 28vw, 22rem);
  gap: 2rem;
  align-items: start;
}

.choices {
  display: grid;
  gap: 1.5rem;
}

.group header {
  display: flex;
  flex-wrap: wrap;
  align-items: baseline;
  column-gap: 1rem;
  margin-bottom: 0.6rem;
}

.group header button {
  font-size: 0.875rem;
}

.tiles {
  display: grid;
  grid-template-columns: repeat(7, minmax(0, 1fr));
  gap: 0.55rem;
}

.tile {
  --tone: var(--consonant);
  position: relative;
  display: flex;
  flex-direction: column;
  align-items: center;
  gap: 0;
  padding: 0.35rem 0.2rem 0.5rem;
  border: 2px dashed var(--outline);
  border-radius: 0.9rem;
  color: var(--muted-foreground);
  transition: background-color 0.15s;
}

.tile.vowel {
  --tone: var(--vowel);
}

/* The checkbox itself covers the tile, unseen, so that it takes the clicks and the focus. */
.tile input {
  position: absolute;
  inset: 0;
  z-index: 1;
  width: 100%;
  height: 100%;
  margin: 0;
  opacity: 0;
  cursor: pointer;
}

.tile:hover {
  border-color: var(--tone);
}

.tile:has(:focus-visible) {
  outline: 3px solid var(--ring);
  outline-offset: 2px;
}

.tile:has(:checked) {
  border: 2px solid var(--tone);
  background: color-mix(in srgb, var(--tone) 9%, var(--paper));
  box-shadow: 0 3px 0 var(--tone);
  color: var(--tone);
}

.tile:has(:checked)::after {
  content: "✓";
  position: absolute;
  inset: 0.15rem 0.4rem auto auto;
  font-size: 0.8rem;
}

.letters {
  font: 700 2rem / 1.3 var(--font-reading);
}

.example {
  display: flex;
  gap: 0.25em;
  font-size: 0.78rem;
  font-weight: 400;
}

.preview {
  container-type: inline-size;
  position: sticky;
  top: 1.5rem;
  display: grid;
  gap: 1rem;
  padding: 1.5rem;
  border-radius: 1.25rem;
  background: var(--paper);
  box-shadow: var(--lift);
  text-align: center;
}

.count strong {
  display: block;
  font: 700 3rem / 1.1 var(--font-heading);
  color: var(--primary-text);
}

.sample {
  display: flex;
  flex-wrap: wrap;
  place-content: center;
  gap: 0.15em 0.4em;
  min-height: 8.5rem;
  --size: 2rem;
  font-size: min(var(--size), 100cqw / var(--width));
}

.sight-count,
.shape-count {
  margin-top: -0.75rem;
}

.sight-count,
.shape-count,
.another {
  justify-self: center;
}

.how {
  display: grid;
  gap: 0.6rem;
  margin: 0;
  padding-left: 1.4rem;
  text-align: left;
}

.demo {
  display: block;
  margin-top: 0.4rem;
  font: 2.25rem var(--font-reading);
}

.demo.chain {
  font-size: 1.3rem;
}

.hint {
  color: var(--muted-foreground);
}

@media (max-width: 62rem) {
  .setup {
    grid-template-columns: minmax(0, 1fr);
    gap: 1.5rem;
  }

  .tiles {
    grid-template-columns: repeat(auto-fill, minmax(4.9rem, 1fr));
    gap: 0.45rem;
  }

  .preview {
    inset: auto auto 0.5rem;
    z-index: 2;
    display: flex;
    flex-wrap: wrap;
    align-items: baseline;
    justify-content: center;
    gap: 0.25rem 0.5rem;
    padding: 0.6rem 0.75rem;
    font-size: 0.875rem;
  }

  .count strong {
    display: inline;
    font-size: 1.1rem;
  }

  .sample {
    min-height: 0;
    --size: 1.25rem;
  }

  .sight-count,
  .shape-count {
    margin-top: 0;
    font-size: inherit;
  }

  .sample,
  .hint,
  .preview .primary {
    width: 100%;
  }

  .how,
  .another {
    display: none;
  }
}
