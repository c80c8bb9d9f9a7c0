/* Sizes are in em, and the em follows the paper's width, so the page scales as a whole. Type
   shrinks further if its words need more room, which --width gives in ems. */
.paper {
  container-type: inline-size;
  display: flex;
  flex-direction: column;
  aspect-ratio: 8.5 / 11;
  padding: 5%;
  border-radius: 0.25rem;
  background: #fff;
  box-shadow: var(--lift);
  color: #1c1917;
  print-color-adjust: exact;
}

.paper > * {
  font-size: 2cqw;
}

header {
  display: flex;
  align-items: center;
  justify-content: space-between;
  gap: 1em;
  padding-bottom: 0.7em;
  border-bottom: 0.2em solid var(--sound-mark);
}

h2 {
  font: 700 min(2em, 60cqw / var(--width)) / 1.2 var(--font-reading);
}

hgroup p {
  font-size: 1em;
}

.earned {
  flex: none;
  font-size: 1.8em;
}

.paper h3 {
  margin: 1.1em 0 0.4em;
  font-size: 2.2cqw;
}

ul,
ol,
li {
  margin: 0;
  padding: 0;
  list-style: none;
}

.words {
  display: grid;
  grid-template-columns: repeat(var(--columns), auto);
  gap: 0.3em 0.5em;
}

.words li,
.link {
  display: flex;
  justify-content: center;
  padding-block: 0.08em;
  border: 0.06em solid transparent;
  border-radius: 0.35em;
}

.words li {
  font-size: min(2em, 94cqw / var(--width));
}

.words .shaky,
.chain .shaky {
  border-color: #78716c;
  border-style: dashed;
}

/* A contrast theme would color a transparent border. */
@media screen and (forced-colors: active) {
  .words li:not(.shaky),
  .link:not(.shaky) {
    border-color: Canvas;
  }
}

.chain {
  display: flex;
  flex-wrap: wrap;
  row-gap: 0.5em;
}

/* The bank's widest chain fits one line of the paper. On a phone it wraps, and stops shrinking. */
.chain li {
  display: flex;
  align-items: baseline;
  font-size: max(1.7em, 1rem);
}

.link {
  padding-inline: 0.12em;
}

.arrow {
  margin-inline: 0.15em;
  font-size: 0.65em;
}

.sentences li {
  display: flex;
  align-items: center;
  justify-content: space-between;
  gap: 0.5em;
  padding-block: 0.14em;
  /* The stars and the gap before them take up the rest. */
  font-size: min(1.9em, 100cqw / (var(--width) + 3.5));
}

.line {
  display: flex;
  flex-wrap: wrap;
  column-gap: 0.5em;
}

.stars {
  flex: none;
  color: #78716c;
}

.drawing {
  flex: 1;
  min-height: 5em;
  border: 0.12em solid #a8a29e;
  border-radius: 1em;
}

/* On a crowded page, the drawing gives up the room that this line takes. */
.paper:has(.shapes-to-watch) .drawing {
  min-height: 2.5em;
}

footer {
  display: grid;
  gap: 0.3em;
  margin-top: 1em;
}

footer p {
  font-size: 0.9em;
  line-height: 1.35;
}

/* The chain gets its room from the gaps and the drawing, so a page that fits without it still does. */
.paper:has(.chain) h3 {
  margin-block: 0.5em 0.2em;
}

.paper:has(.chain) .drawing {
  min-height: 1.5em;
}

.paper:has(.chain) footer {
  margin-top: 0.5em;
}

.paper:has(.chain) footer p {
  margin: 0;
}

@media print {
  /* This is a little less than fits on either Letter or A4. */
  .paper {
    width: 18cm;
    margin-inline: auto;
    aspect-ratio: 18 / 24.5;
    padding: 0;
    box-shadow: none;
  }
}
