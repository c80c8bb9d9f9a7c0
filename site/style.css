@import "stet/look";

@palette { color: #0f766e; gray: warm }

:root {
  --radius: 0.75rem;
  --font-size: 1rem;
  /* These come first because their a and g are those that children are taught to write. */
  --font-reading: Andika, "Sassoon Primary", "Chalkboard SE", "Comic Neue", "Comic Sans MS",
    "Century Gothic", "DejaVu Sans", sans-serif;
  --font-heading: ui-rounded, "Arial Rounded MT Bold", var(--font-sans);

  --desk: light-dark(#fbf5e9, #1b1a18);
  --paper: light-dark(#fff, #292724);
  --consonant: light-dark(#1f5c99, #8fc1f2);
  --vowel: light-dark(#b93f1f, #ffa486);
  --sound-mark: light-dark(#2a9d8f, #5fcfc0);
  --heart: light-dark(#e0527a, #f58aa8);
  --stumble: light-dark(#ffd769, #75590c);
  --outline: light-dark(#d5cab6, #57524a);
  --lift: 0 1px 2px #4a35101f, 0 8px 28px #4a351014;
}

html {
  background: var(--desk);
}

/* A ligature would run ff or fi together, and take the dot off the i. This can't just be inherited,
   since each `font` shorthand turns ligatures back on. */
* {
  font-variant-ligatures: none !important;
}

.page {
  max-width: 74rem;
  margin-inline: auto;
  padding: 0 clamp(0.9rem, 3vw, 2rem) 2rem;
}

.masthead {
  display: grid;
  grid-template-columns: 1fr auto 1fr;
  align-items: center;
  justify-items: end;
  gap: 0.75rem 1rem;
  padding-block: 1.25rem 1.75rem;
}

h1 {
  justify-self: start;
  font-size: clamp(0.95rem, 0.7rem + 0.85vw, 1.35rem);
  line-height: 1.5;
}

h1 .team {
  color: var(--primary-text);
  text-decoration: underline 0.14em var(--sound-mark);
  text-underline-offset: 0.25em;
}

h2 {
  font-size: 1.6rem;
}

[role="tablist"] {
  gap: 0.25rem;
  padding: 0.25rem;
  border: none;
  border-radius: 2rem;
  background: var(--paper);
  box-shadow: var(--lift);
}

[role="tab"] {
  height: 2.5rem;
  margin: 0;
  padding-inline: 1rem;
  border: none;
  border-radius: 2rem;
  box-shadow: none;
}

[role="tab"][aria-selected="true"] {
  background: var(--primary);
  color: var(--primary-foreground);
}

.step-number {
  opacity: 0.75;
}

button.big {
  min-height: 3.25rem;
  padding-inline: 1.5rem;
  border-radius: 2rem;
  font-size: 1.1rem;
}

/* This sits on the corner of a sound's or a shape's box. */
.shaky.flag {
  position: absolute;
  inset: -0.6rem auto auto -0.2rem;
  padding-inline: 0.45rem;
  border-radius: 1rem;
  background: var(--stumble);
  color: var(--foreground);
  font-size: 0.7rem;
}

main > .alert {
  margin-bottom: 1.5rem;
}

.notice {
  display: grid;
  justify-items: center;
  gap: 1.5rem;
  padding: 4rem 1.25rem;
  border-radius: 1.5rem;
  background: var(--paper);
  box-shadow: var(--lift);
  text-align: center;
}

@media (max-width: 60rem) {
  .masthead {
    grid-template-columns: 1fr auto;
    padding-block: 0.75rem 1rem;
  }

  [role="tablist"] {
    grid-area: 2 / 1 / auto / -1;
    width: 100%;
  }

  [role="tab"] {
    flex: auto;
    justify-content: center;
    padding-inline: 0.5rem;
  }
}

@media (prefers-reduced-motion: reduce) {
  * {
    animation: none !important;
  }
}

@page {
  margin: 1.4cm;
}

@media print {
  html {
    background: none;
  }

  .page,
  [role="tabpanel"] {
    margin: 0;
    padding: 0;
  }

  .masthead {
    display: none;
  }
}
