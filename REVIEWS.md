# Reviews

Each review describes the page as it was then. Bugs 1 to 3, the advice about pipes and the boiling coil
have since been fixed.

## 2027-01-08, at 6404676

Two bugs, both seen in the built page in Chromium.

### 1. A pipe that would be a tie if it were flat is taken to have a winner

**Input.** A Silicone lab tube with 5 mm of silicone (k = 0.2) and h = 40 outside, with any bore and
inner h. Its answer is the layers. It was in 415 of 10,000 first hands, and in 169 it was the only
card that tests "A pipe is just a rolled-up wall". `Session(52)` deals such a hand.

**The right answer.** If it were flat, the layers (0.005 / 0.2) and the outer surface (1 / 40) would
both resist by 0.025. So the page shouldn't say that either would resist most. Nor should it rely on
this card to catch that mistake, since a student who compares 1/h with L/k, as its lesson describes,
may as well choose the layers. README.md promised that following a mistaken rule never gives a perfect
score, and that nobody finishes on a hand that they sorted by one.

**What the page did.**
- With the tube under the outer surface and the other eight right, its line said "If it were flat,
  the outer surface would resist most", which is false.
- With every card of that hand worked out as flat, and the tie given to the layers, it said "9 of 9
  right. You sorted by resistance", and that none of the rules of thumb had caught the student.
- Sorting that way through two hands that each had the tube and one other narrow pipe, it said "No
  mistaken rule stands out" twice. Then it said "You've finished!", with 16 of 18 right and no mistake
  named. Of 10,000 simulated students who always sort that way, 406 didn't have the mistake named
  on their first hand, and 8 finished.

### 2. A lifted card is marked in a pile other than the one where it's shown

**Input.** File all nine, with a card whose answer is the layers under the inner surface, and the rest
right. Focus that card's handle, and press Space and then the right arrow. It's now shown under the
solid layers, still lifted. Click **Mark my sort** with the mouse, without pressing Space again.

**The right answer.** Either 9 of 9, or no marking until the card has been put down or has visibly gone
back. A hand is marked only once, the page says "Every card is filed", and a lifted card looks much
like the others.

**What the page did.** It showed the card under the solid layers right up to the click. Then it gave
"8 of 9 right", and "You chose the inner surface, but the solid layers resist 120 times as much".

### For the owner to decide

README.md gives each of these as a choice or a limit. They're listed since they could hurt a student.

- If a marking can't be saved, a reload brings the hand back to be marked again, after its answers have
  been seen. The page does say that it couldn't save.
- One edit to the browser's storage gives "You finished in 2 hands" with no hand played, so a teacher
  can't rely on a finish.
- A wrong card has a line only for a mistake that the diagnosis names. A student with two
  misconceptions gets no line on the cards that only the weaker one explains.

### What else was tried, and held

- 160 hands on the page, sorted by each rule with and without slips, and with reloads. The scores,
  diagnoses, number of lines, counts and finishes all matched a separate model.
- 10,000 hands in simulated sessions, with no failed deal, and each session read back as it was saved.
- Dragging, touch, tapping a handle, keys during a drag and behind dialogs, and double clicks on the
  last card's buttons.
- Two tabs, starting over and then restoring the save, both older layouts of the save, a save that's
  cut short, full and blocked storage, and a record of 5,000 hands.
- Sliders at both ends with random materials, widths from 320 to 1,700 pixels, and a phone in the dark.

Not tried: other browsers, a screen reader, and checking h and k against a reference.

## 2027-01-08, a second review, at 831b9d3

One more bug, a small one. No new way was found to get a wrong score or to lose a result. The code
hasn't changed since the first review, so bugs 1 and 2 are still open.

### 3. With a dark high-contrast theme, the sentence about twins can't be read

**Input.** Turn on forced colors with a dark scheme, as a Windows contrast theme does, and mark any
hand. It was seen in the built page, with Chromium emulating `forced-colors: active` and
`prefers-color-scheme: dark`, and wasn't tried on Windows.

**The right answer.** "Going from still air outside (h = 6) to still water outside (h = 600) makes the
outer surface resist less", as it reads with a light contrast theme. README.md promises that a pair is
shown "with the difference picked out and a sentence on how it moved the answer".

**What the page did.** It drew both of the picked-out phrases black on black, so the sentence was
"Going from [an empty box] to [an empty box] makes the outer surface resist less". The same
difference could still be read on the two cards.

### For the owner to decide

- **The advice about pipes can point back at the wrong pile.** Take a Silicone lab tube with a 1.2 mm
  bore, h = 2000 inside, 3 mm of silicone and h = 50 outside. Its answer is the layers. A student who
  treats it as flat files it under the outer surface, and is told to "multiply each h by the diameter on
  its side. The smaller product resists more." That gives 2400 inside and 360 outside, so it's the outer
  surface again. The advice is true of the two surfaces, but never mentions the layers. In 6 of 200
  first hands, a tube like this was the only card that such a student would get wrong.
- **A student who goes by thickness, but not from exactly 20 mm, is often told something else.**
  README.md says that a mistaken rule means the page's version of it. These simulated students chose
  the layers if one was thick enough, and otherwise the surface with the lower h. None of them
  finished in four hands.

  | Thick enough is | First hands, of 30, that named thickness | That named only another mistake | That named none |
  |-|-|-|-|
  | 5 mm | 17 | 4 | 9 |
  | 10 mm | 23 | 3 | 4 |
  | 20 mm | 30 | 0 | 0 |
  | 50 mm | 13 | 15 | 2 |

- **Below 100, a mark's ratio sometimes rounds a half down.** A Mountain hut wall (h = 8; 100 mm of
  concrete; h = 50) under the layers says "1.7 times as much", where it's exactly 1.75. That happened on
  15 of 2,380 cards. README.md promises to round a half up only from 100.
- **One scene would boil.** The stainless Steam coil in a plating bath can show its outer face at 126 °C,
  in "Still water". Its mark is right for its printed h.

### What else was tried, and held

- 2,380 marked cards from all 53 scenes, against a separate calculation. Their face temperatures and
  drops were right, and no label on a drawing overlapped another or was cut off.
- The whole catalog, searched outside the page for other pipes that would nearly tie if they were flat.
  There's only the tube in bug 1.
- Double clicks and double taps on **Mark my sort**, at sizes where **Deal the next hand** takes its
  place. A second press is ignored for about half a second.
- Dropping on a pile's heading, outside the piles, on the empty deck and after turning the wheel.
  Swiping over cards on a phone. Twelve random runs that mixed lifted cards with buttons, keys and
  Formulas, in which the piles matched the save whenever no card was lifted.
- The number pad, digits that need Shift, a held Enter, and where the focus goes around the working.
- Coming back by the Back button after another tab has moved on, and sorting and paging 121 hands in
  Progress.
- Phones on their side, a window as small as at 400% zoom, text at twice the size on a laptop, the
  finish's print layout, and the names in Chromium's accessibility tree.

Still not tried: other browsers, a real screen reader, and checking h and k against a reference.
