.stage {
  container-type: inline-size;
  display: flex;
  flex-direction: column;
  align-items: center;
  gap: 0.75rem;
  min-height: min(28rem, 100dvh - 19.5rem);
  padding: 1.25rem clamp(0.5rem, 3vw, 2.5rem);
  border-radius: 1.5rem;
  background: var(--paper);
  box-shadow: var(--lift);
  text-align: center;
}

h2 {
  font-size: 1rem;
  color: var(--muted-foreground);
}

.line {
  display: flex;
  flex: 1;
  max-width: 100%;
  flex-wrap: wrap;
  place-content: center;
  gap: 0.15em 0.7em;
  --size: clamp(3rem, 7vw, 5.25rem);
  font-size: min(var(--size), 100cqw / var(--width));
  user-select: none;
}

.line.spaced {
  column-gap: 1.3em;
}

.line.single {
  --size: clamp(3rem, 16vw, 7.5rem);
}

.links {
  display: flex;
  flex-wrap: wrap;
  justify-content: center;
  gap: 0.5rem 0;
  margin: 0;
  padding: 0;
  list-style: none;
  font: clamp(0.9rem, 2.5vw, 1.35rem) / 1.3 var(--font-reading);
  /* At this size, two f's would still seem to touch. */
  letter-spacing: 0.06em;
}

/* Each link overlaps the next a little, as those of a paper chain do. */
.links li {
  min-width: min(4.2em, 15vw);
  min-height: 2.1em;
  margin: 0 -0.25em;
  padding: 0.3em min(1em, 2.5vw);
  border: 3px solid var(--sound-mark);
  border-radius: 2em;
}

.links li:empty {
  border-color: var(--border);
}

.links li[aria-current] {
  font-weight: 700;
}

.links li.missed {
  background: color-mix(in srgb, var(--stumble) 60%, transparent);
}

.caption {
  font-size: 1.1rem;
}

.advice {
  display: flex;
  flex-wrap: wrap;
  align-items: center;
  justify-content: center;
  gap: 0.4rem;
  min-height: 2.25rem;
}

.tip {
  padding: 0.3rem 0.9rem;
  border-radius: 2rem;
  background: color-mix(in srgb, var(--stumble) 45%, transparent);
}

@media screen and (forced-colors: active) {
  .links li.missed {
    forced-color-adjust: none;
    border-color: CanvasText;
    background: Highlight;
    color: HighlightText;
  }
}
