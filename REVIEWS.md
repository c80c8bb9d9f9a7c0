# Reviews

The five bugs below have been fixed. The first review's questions 1 and 2 are settled by "Coming back on another day" in README.md. The owner has left the other seven as the page has them, and README.md gives each.

## 2027-01-09, at 81be665

Two bugs, neither of which loses a record, and five questions for the owner.

### Bugs

**1. On a phone, a long sight word is cut in two, even through a letter team.**

- Input: on a screen 375 wide, tick s, a, t, p and "said". Type "something grandmother Wednesday" under Other sight words, start reading, and skip until each is quoted.
- Right answer: each word is on one line. SPEC.md says that letter teams are never split, and she only knows a sight word whole.
- What it did: the first line of the card is *“Somethin!”*, with both quotation marks, and the *g* is alone on the next. The others are *Grandmot / her* and *Wednesda / y*. So ng, th and ay are each split. Those last two break at 390 as well, and at 320 so do "Because" and the name in *Tap, Mohammed!* None broke at 768, or on the take-home page.
- That's in DejaVu Sans, the only one of the page's reading fonts that was at hand. With the narrower Liberation Sans put in its place, "Grandmother" still broke at 375 and 360.

**2. A stumble loses its chain if a sound in another word of the sentence is unticked.**

- Input: tick s, a, t, p and m, and skip to "Tap, Sam!" Tap the p of "tap", so that the button says "Practice p". Go to Sounds, untick m, and go back to Read.
- Right answer: the sentence goes, and the chain for p follows, from "tap". README.md says that each trouble gets its chain, even after the ticks are changed midway, as long as she can sound out the chain's first word. She can still sound out "tap".
- What it did: it showed a new sentence, "Pat sat.", with no chain waiting. "Tap" is shaky in her record.

### For the owner to decide

Each was seen, and each may be what you want.

1. **Should a stumble on a card that was left up overnight count as today's?** Leave "Tap, Pat!" in view until the next day, tap the p, and press "Practice p". There's no chain, and the warm-up shows "tap". Once she reads it, seconds after missing it, it's secure. The day's page has it undashed, with 0 words misread.
2. **Should just looking at Read end an earlier day's session?** Read a chain with one child and then choose another. The next day, choose the first from the menu while on Read, meaning to print her page. Her chain, stickers and figures are gone, and Back is disabled. Her words stay.
3. **Should a chain go home if unticking took its tap away?** In tap, sap, sat, pat, mat, leave a tap on "pat", move on to "mat", and untick m. The chain goes back to "pat" with no tap on it. Read to its end, it goes home, with "pat" dashed.
4. **Should "Sounds to watch" name a sound that's been unticked?** Miss the p of "tap" and read its chain. Add "tap", "pat" and "sap" as sight words, and untick p. The page still says "Sounds to watch: p as in pig". "Shapes to watch" names only ticked shapes.
5. **Should a typed word with a digit be left out?** "2nd" goes on her list as "nd", and she's given *“Nd!” said Pat.* It does show in the list, where it can be removed.

### What was tried, and held

All of it was on the built page, in Chromium.

- 30 random runs of 350 steps on a phone's screen, with taps, Next, Skip, Back, new sessions and changes to the ticks. Every card had only taught sounds and shapes, by a separate model of the shapes. The take-home row always agreed with a log of the presses, and the list kept its limits.
- Some 3,000 take-home pages measured in print styles, with long names and sight words, and a few printed to PDF for Letter and A4. Each fit one sheet. Names of some twenty letters broke only at their hyphens, and never made the second sheet that README.md warns of.
- Records that the page saved before chains went home, which opened with nothing changed. Two tabs pressing Next at once, full storage, a saved record cut short, and removing a child.
- Double taps on "Start reading" and "Make the take-home page", dark mode, pasted lists with numbers and punctuation, and 3,000 sight words, with which no press took a second.
- Reading words.txt for words that aren't said as they're divided.

## 2027-01-09, at 35cf3a5

A second look at the same code, in other places. Three more bugs, of which the first loses an unprinted session, and four more questions. "Case 1" is the first case of TICKET.md, which gives the row tap → sap → sat → pat → at and the figures 1, 7 and 1.

### Bugs

**1. A forgotten browser tab wipes a child's unprinted chain, stickers and figures.**

- Input: do case 1. Add a reader, Ben, tick s, a, t and p for him, and leave that browser tab on Read. The next day, open the page in a new browser tab, go to Take home, and choose the first child from the menu. Never look at the old tab.
- Right answer: yesterday's page, with its row, its sticker and its figures, which is what the same steps give with no other tab open. The ticket says that her chain stays until a session is started for her, and nobody has started one or even looked at Read.
- What it did: her page had today's date, no row, no sticker and the figures 0, 0 and 0. Nothing said why, and Back was disabled in both tabs. Her words stayed secure or shaky. Choosing her while on Sounds did the same.
- This goes beyond question 2 above, where the adult is on Read.

**2. A pasted sight word with a joined fi, fl or ff is misspelled in sentences, and stays joined in the list.**

- Input: tick s, a, t, p, i, n, f and "said". Under Other sight words, paste `ﬁrst ﬂy oﬀ ﬁn`. Those have the single characters U+FB01, U+FB02 and U+FB00, as text copied from a PDF can. Read each word's sentence, and go to Take home.
- Right answer: *“First!”*, *“Fly!”* and *“Off!”*, with their letters apart, and "fin" in its three sounds. The ticket says to keep letters apart wherever she reads them, and README.md says that they're never joined.
- What it did: the cards said *“FIrst!”*, *“FLy!”* and *“FIn!”*, each with two capitals, and so did the take-home sentences. The take-home list has all four with their letters joined, and no dot on the i. "Fin" has a heart, though she can sound it out.

**3. In a high-contrast theme, the screen marks every take-home word as shaky, and the sound marks go.**

- Input: turn on forced colors, as Windows' contrast themes do. This was Chromium's emulation of them. Do case 1, and go to Take home.
- Right answer: only "tap" is in a dashed box, with its p highlighted, and each sound has its dot.
- What it did: all six words of the list and all five of the row were in dashed boxes, beside a summary that says "5 secure words and 1 shaky one". No word had dots or a highlight. On Read, only a tapped letter has its dot, and that letter turns white on yellow. The page still prints correctly.

### For the owner to decide

Each was seen, and each may be what you want.

1. **Should a second session at the same sitting make a shaky word secure?** Do case 1, finish the session without meeting "tap" again, and press "Start a new session". The warm-up is "tap". Once she reads it, minutes after missing it, the day's page has no shaky word, no chain and no sound to watch.
2. **Should Back forget a stumble without saying so?** Read a sentence, tap the s in the next, "Pat sat.", and press Back and then Next. The page has 0 words misread, and "sat" is secure. README.md lists this under Limits, but the screen gives no warning.
3. **Should a typed "dad" or "mom" be the bank's "Dad" or "Mom"?** Tick up to Next sounds and "said", and type "mom dad" under Other sight words. *“Dad!” said Mom* has "Dad" whole, with a heart, while *Tap it, Dad!* has it in three sounds. The take-home list then has both "dad" and "Dad".
4. **Should initials be one name?** "A.J." becomes two, and she's given *A sat* and *Tap, J!* README.md warns only of a space, as in "Mary Jane".

### What was tried, and held

All of it was on the built page, in Chromium.

- Six random runs of about 400 steps, each with three children over 6 to 13 days, with taps, Next, Skip, Back, reloads and new sessions. After each step, every child's secure and shaky words agreed with a separate model. So did the warm-ups, the figures and the dashed boxes.
- 220 chains from random words and ticks, against a separate model of one change. Each of the 30 that stopped short had no word to go on to.
- 469 random children, many with lopsided records. No press took a tenth of a second. Of their 6,316 different sentences, none had the wrong "a" or "an", and 400 were read through.
- Double taps on Next on phones, where Skip or "Start a new session" can move under the finger. A second tap within a third of a second did nothing. At 360 by 640, one that came 0.55 s after the last Next did start a new session.
- The bank's widest words on cards 320, 375 and 600 wide, a menu of 31 children on a phone, and a session by keyboard. The arrow keys pass through Read on the way to Take home, so on a later day they end the session, as in the first review's question 2.
- A name that's typed but not entered before "Start reading" or a change of child, which is kept for the right child. Removing a child while on Read on a later day, which leaves the next child's session alone.
