/* Sizes are in em, and the em follows the paper's width, so the page scales as a whole. Type
   shrinks further if its words need more room, which --width gives in ems. The sizes that give way
   on a crowded page come from Spacing, in paper_view.stet. */
.paper {
  container-type: inline-size;
  display: flex;
  flex-direction: column;
  aspect-ratio: 8.5 / 11;
  padding: 5%;
  border-radius: 0.25rem;
  background: #fff;
  box-shadow: var(--lift);
  color: #1c1917;
  print-color-adjust: exact;
}

.paper > * {
  font-size: 2cqw;
}

header {
  display: flex;
  align-items: center;
  justify-content: space-between;
  gap: 1em;
  padding-bottom: 0.7em;
  border-bottom: 0.2em solid var(--sound-mark);
}

/* Eight stickers and the gap before them take up the other 40cqw, with a little to spare. */
h2 {
  font: 700 min(2em, 60cqw / var(--width)) / 1.2 var(--font-reading);
}

hgroup p {
  font-size: 1em;
}

.earned {
  flex: none;
  font-size: 1.8em;
}

.paper h3 {
  margin: var(--above-heading) 0 var(--below-heading);
  font-size: 2.2cqw;
}

ul,
ol,
li {
  margin: 0;
  padding: 0;
  list-style: none;
}

.words {
  display: grid;
  grid-template-columns: repeat(var(--columns), auto);
  gap: 0.3em 0.5em;
}

.words li,
.link {
  display: flex;
  justify-content: center;
  padding-block: 0.08em;
  border: 0.06em solid transparent;
  border-radius: 0.35em;
}

/* The gaps between the columns and the words' borders take up the other 6cqw. */
.words li {
  font-size: min(2em, 94cqw / var(--width));
}

.words .shaky,
.chain .shaky {
  border-color: #78716c;
  border-style: dashed;
}

/* A contrast theme would color a transparent border. */
@media screen and (forced-colors: active) {
  .words li:not(.shaky),
  .link:not(.shaky) {
    border-color: Canvas;
  }
}

.chain {
  display: flex;
  flex-wrap: wrap;
  row-gap: 0.5em;
}

/* The bank's widest chain fits one line of the paper. On a phone it wraps, and stops shrinking. */
.chain li {
  display: flex;
  align-items: baseline;
  font-size: max(1.7em, 1rem);
}

.link {
  padding-inline: 0.12em;
}

.arrow {
  margin-inline: 0.15em;
  font-size: 0.65em;
}

.sentences li {
  display: flex;
  align-items: center;
  justify-content: space-between;
  gap: 0.5em;
  padding-block: 0.14em;
  /* The stars and the gap before them take up the rest. */
  font-size: min(1.9em, 100cqw / (var(--width) + 3.5));
}

.line {
  display: flex;
  flex-wrap: wrap;
  column-gap: var(--word-gap);
}

.stars {
  flex: none;
  color: #78716c;
}

.drawing {
  flex: 1;
  min-height: var(--least-drawing);
  border: 0.12em solid #a8a29e;
  border-radius: 1em;
}

footer {
  display: grid;
  gap: 0.3em;
  margin-top: var(--above-note);
}

footer p {
  font-size: 0.9em;
  line-height: 1.35;
}

footer p:not(:last-child) {
  margin-bottom: var(--within-note);
}

@media print {
  /* This is a little less than fits on either Letter or A4. */
  .paper {
    width: 18cm;
    margin-inline: auto;
    aspect-ratio: 18 / 24.5;
    padding: 0;
    box-shadow: none;
  }
}
