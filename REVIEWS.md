# Reviews

## 2027-01-08, at 6404676

Two bugs, both seen in the built page in Chromium.

### 1. A pipe that would be a tie if it were flat is taken to have a winner

**Input.** A Silicone lab tube with 5 mm of silicone (k = 0.2) and h = 40 outside, with any bore and
inner h. Its answer is the layers. It was in 415 of 10,000 first hands, and in 169 it was the only
card that tests "A pipe is just a rolled-up wall". `Session(52)` deals such a hand.

**The right answer.** If it were flat, the layers (0.005 / 0.2) and the outer surface (1 / 40) would
both resist by 0.025. So the page shouldn't say that either would resist most. Nor should it rely on
this card to catch that mistake, since a student who compares 1/h with L/k, as its lesson describes,
may as well choose the layers. README.md promised that following a mistaken rule never gives a perfect
score, and that nobody finishes on a hand that they sorted by one.

**What the page did.**
- With the tube under the outer surface and the other eight right, its line said "If it were flat,
  the outer surface would resist most", which is false.
- With every card of that hand worked out as flat, and the tie given to the layers, it said "9 of 9
  right. You sorted by resistance", and that none of the rules of thumb had caught the student.
- Sorting that way through two hands that each had the tube and one other narrow pipe, it said "No
  mistaken rule stands out" twice. Then it said "You've finished!", with 16 of 18 right and no mistake
  named. Of 10,000 simulated students who always sort that way, 406 didn't have the mistake named
  on their first hand, and 8 finished.

### 2. A lifted card is marked in a pile other than the one where it's shown

**Input.** File all nine, with a card whose answer is the layers under the inner surface, and the rest
right. Focus that card's handle, and press Space and then the right arrow. It's now shown under the
solid layers, still lifted. Click **Mark my sort** with the mouse, without pressing Space again.

**The right answer.** Either 9 of 9, or no marking until the card has been put down or has visibly gone
back. A hand is marked only once, the page says "Every card is filed", and a lifted card looks much
like the others.

**What the page did.** It showed the card under the solid layers right up to the click. Then it gave
"8 of 9 right", and "You chose the inner surface, but the solid layers resist 120 times as much".

### For the owner to decide

README.md gives each of these as a choice or a limit. They're listed since they could hurt a student.

- If a marking can't be saved, a reload brings the hand back to be marked again, after its answers have
  been seen. The page does say that it couldn't save.
- One edit to the browser's storage gives "You finished in 2 hands" with no hand played, so a teacher
  can't rely on a finish.
- A wrong card has a line only for a mistake that the diagnosis names. A student with two
  misconceptions gets no line on the cards that only the weaker one explains.

### What else was tried, and held

- 160 hands on the page, sorted by each rule with and without slips, and with reloads. The scores,
  diagnoses, number of lines, counts and finishes all matched a separate model.
- 10,000 hands in simulated sessions, with no failed deal, and each session read back as it was saved.
- Dragging, touch, tapping a handle, keys during a drag and behind dialogs, and double clicks on the
  last card's buttons.
- Two tabs, starting over and then restoring the save, both older layouts of the save, a save that's
  cut short, full and blocked storage, and a record of 5,000 hands.
- Sliders at both ends with random materials, widths from 320 to 1,700 pixels, and a phone in the dark.

Not tried: other browsers, a screen reader, and checking h and k against a reference.
