.word {
  display: inline-flex;
  align-items: start;
  font-family: var(--font-reading);
  line-height: 1.25;
  max-width: 100%;
}

.part {
  --stroke: max(2px, 0.055em);
  position: relative;
  flex: none;
  padding: 0 var(--part-padding) 0.34em;
}

button.part {
  display: block;
  min-width: var(--min-part);
  border-radius: 0.16em;
  font: inherit;
  text-align: center;
  touch-action: manipulation;
  transition: background-color 0.15s;
}

@media (hover: hover) {
  button.part:hover {
    background: color-mix(in srgb, var(--stumble) 25%, transparent);
  }
}

button.part[aria-pressed="true"] {
  background: var(--stumble);
}

.part.missed {
  border-radius: 0.16em;
  background: var(--stumble);
}

button.changed {
  color: var(--consonant);
  animation: drop-in 0.35s ease-out;
}

@keyframes drop-in {
  from {
    translate: 0 -0.4em;
    opacity: 0;
  }
}

.part::after {
  content: "";
  position: absolute;
  inset: auto 0 0.14em;
  width: 0.13em;
  height: 0.13em;
  margin-inline: auto;
  border-radius: 1em;
  background: var(--sound-mark);
}

/* An adult may type a sight word of any length, and the type only shrinks so far. */
.part[data-mark="whole_word"] {
  flex-shrink: 1;
  white-space: normal;
  overflow-wrap: anywhere;
}

.part[data-mark="team"]::after {
  width: calc(100% - 0.24em);
}

.part[data-mark="whole_word"]::after {
  content: "♥";
  inset: auto 0 0.2em;
  width: auto;
  height: auto;
  font-size: 0.28em;
  line-height: 1.2;
  text-align: center;
  color: var(--heart);
  background: none;
}

/* A vowel, the part after it and the silent e each draw a piece of one loop. */
.part[data-mark="vowel_before_e"]::after,
.part[data-mark="silent_e"]::after {
  inset-block: auto 0;
  width: 50%;
  height: 0.27em;
  border: solid var(--sound-mark);
  background: none;
}

.part[data-mark="vowel_before_e"]::after {
  margin-inline: auto 0;
  border-width: 0 0 var(--stroke) var(--stroke);
  border-radius: 0 0 0 0.27em;
}

.part[data-mark="silent_e"]::after {
  margin-inline: 0 auto;
  border-width: 0 var(--stroke) var(--stroke) 0;
  border-radius: 0 0 0.27em;
}

.part[data-mark="vowel_before_e"] + .part::before {
  content: "";
  position: absolute;
  inset: auto 0 0;
  border-bottom: var(--stroke) solid var(--sound-mark);
}

/* A contrast theme would paint out the marks and the highlight, which are backgrounds. So a part
   sets its own colors, from the theme's. A printout has no theme. */
@media screen and (forced-colors: active) {
  .part,
  button.part {
    --sound-mark: currentColor;
    --heart: currentColor;
    --stumble: Highlight;
    forced-color-adjust: none;
    border: none;
    outline-color: CanvasText;
    color: CanvasText;
  }

  button.part.changed {
    color: LinkText;
  }

  button.part[aria-pressed="true"],
  .part.missed {
    color: HighlightText;
  }
}
