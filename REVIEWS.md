# Reviews

## 2027-01-09, at 81be665

Two bugs, neither of which loses a record, and five questions for the owner.

### Bugs

**1. On a phone, a long sight word is cut in two, even through a letter team.**

- Input: on a screen 375 wide, tick s, a, t, p and "said". Type "something grandmother Wednesday" under Other sight words, start reading, and skip until each is quoted.
- Right answer: each word is on one line. SPEC.md says that letter teams are never split, and she only knows a sight word whole.
- What it did: the first line of the card is *“Somethin!”*, with both quotation marks, and the *g* is alone on the next. The others are *Grandmot / her* and *Wednesda / y*. So ng, th and ay are each split. Those last two break at 390 as well, and at 320 so do "Because" and the name in *Tap, Mohammed!* None broke at 768, or on the take-home page.
- That's in DejaVu Sans, the only one of the page's reading fonts that was at hand. With the narrower Liberation Sans put in its place, "Grandmother" still broke at 375 and 360.

**2. A stumble loses its chain if a sound in another word of the sentence is unticked.**

- Input: tick s, a, t, p and m, and skip to "Tap, Sam!" Tap the p of "tap", so that the button says "Practice p". Go to Sounds, untick m, and go back to Read.
- Right answer: the sentence goes, and the chain for p follows, from "tap". README.md says that each trouble gets its chain, even after the ticks are changed midway, as long as she can sound out the chain's first word. She can still sound out "tap".
- What it did: it showed a new sentence, "Pat sat.", with no chain waiting. "Tap" is shaky in her record.

### For the owner to decide

Each was seen, and each may be what you want.

1. **Should a stumble on a card that was left up overnight count as today's?** Leave "Tap, Pat!" in view until the next day, tap the p, and press "Practice p". There's no chain, and the warm-up shows "tap". Once she reads it, seconds after missing it, it's secure. The day's page has it undashed, with 0 words misread.
2. **Should just looking at Read end an earlier day's session?** Read a chain with one child and then choose another. The next day, choose the first from the menu while on Read, meaning to print her page. Her chain, stickers and figures are gone, and Back is disabled. Her words stay.
3. **Should a chain go home if unticking took its tap away?** In tap, sap, sat, pat, mat, leave a tap on "pat", move on to "mat", and untick m. The chain goes back to "pat" with no tap on it. Read to its end, it goes home, with "pat" dashed.
4. **Should "Sounds to watch" name a sound that's been unticked?** Miss the p of "tap" and read its chain. Add "tap", "pat" and "sap" as sight words, and untick p. The page still says "Sounds to watch: p as in pig". "Shapes to watch" names only ticked shapes.
5. **Should a typed word with a digit be left out?** "2nd" goes on her list as "nd", and she's given *“Nd!” said Pat.* It does show in the list, where it can be removed.

### What was tried, and held

All of it was on the built page, in Chromium.

- 30 random runs of 350 steps on a phone's screen, with taps, Next, Skip, Back, new sessions and changes to the ticks. Every card had only taught sounds and shapes, by a separate model of the shapes. The take-home row always agreed with a log of the presses, and the list kept its limits.
- Some 3,000 take-home pages measured in print styles, with long names and sight words, and a few printed to PDF for Letter and A4. Each fit one sheet. Names of some twenty letters broke only at their hyphens, and never made the second sheet that README.md warns of.
- Records that the page saved before chains went home, which opened with nothing changed. Two tabs pressing Next at once, full storage, a saved record cut short, and removing a child.
- Double taps on "Start reading" and "Make the take-home page", dark mode, pasted lists with numbers and punctuation, and 3,000 sight words, with which no press took a second.
- Reading words.txt for words that aren't said as they're divided.
