.reader-button {
  height: 2.75rem;
  border: none;
  border-radius: 2rem;
  background: var(--paper);
  box-shadow: var(--lift);
}

.name {
  max-width: min(9rem, 20vw);
  overflow: hidden;
  text-overflow: ellipsis;
}
