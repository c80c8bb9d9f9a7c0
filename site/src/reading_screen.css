.reading {
  display: grid;
  gap: 1.25rem;
}

.stickers {
  display: flex;
  justify-content: center;
  gap: 0.3em;
  margin: 0;
  padding: 0;
  list-style: none;
  font-size: clamp(1.1rem, 5vw, 1.9rem);
}

.stickers li {
  display: grid;
  place-content: center;
  width: 1.8em;
  height: 1.8em;
  margin: 0;
  border: 2px dashed var(--outline);
  border-radius: 50%;
}

.stickers .earned {
  border: none;
  background: var(--paper);
  box-shadow: var(--lift);
  animation: stick-on 0.6s cubic-bezier(0.3, 1.5, 0.5, 1);
}

@keyframes stick-on {
  from {
    scale: 2.6;
    rotate: -25deg;
    opacity: 0;
  }
}

.controls {
  display: flex;
  flex-wrap: wrap;
  align-items: center;
  gap: 0.75rem 0.25rem;
}

.controls .primary {
  min-width: 13rem;
  margin-left: auto;
}

.finished h2 {
  font: 700 clamp(1.6rem, 5vw, 3rem) / 1.2 var(--font-reading);
}

.finished .stickers {
  flex-wrap: wrap;
  font-size: clamp(2rem, 6vw, 3.25rem);
}

.finished .row {
  justify-content: center;
}

@media (max-width: 36rem) {
  .controls .primary {
    order: -1;
    width: 100%;
  }
}
