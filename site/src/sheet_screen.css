.take-home {
  display: grid;
  grid-template-columns: 20rem minmax(0, 1fr);
  gap: 2.5rem;
  align-items: start;
}

aside {
  display: grid;
  gap: 0.75rem;
}

aside .primary {
  margin-top: 0.5rem;
}

.figures {
  display: grid;
  grid-template-columns: repeat(3, 1fr);
  gap: 0.5rem;
  margin: 0;
}

.figures div {
  display: flex;
  flex-direction: column-reverse;
  justify-content: start;
  gap: 0;
  padding: 0.75rem 0.25rem;
  border-radius: 1rem;
  background: var(--paper);
  text-align: center;
}

.figures dt {
  font-size: 0.8rem;
}

.figures dd {
  margin: 0;
  font: 700 2rem / 1.2 var(--font-heading);
  color: var(--primary-text);
}

@media (max-width: 56rem) {
  .take-home {
    grid-template-columns: minmax(0, 1fr);
    gap: 1.25rem;
  }
}

@media print {
  .take-home {
    display: block;
  }

  aside {
    display: none;
  }
}
