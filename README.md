# What Slows the Heat

This page is a sorting exercise for students of heat transfer, who often assume that the thickest
layer matters most. You file nine walls, pipes and windows by what resists heat most, and the page
works out which rule you were really using. It has no server, and keeps your results in the browser.

## Start it and play a hand

You need Stet, and node 22.15 or later. Run this in the project's folder, and then open
http://127.0.0.1:8080.

    stet run --watch

1. Drag each card to the **inner surface**, the **solid layers** or the **outer surface**. The
   buttons under the deck do the same, and so do the keys 1, 2 and 3.
2. Press **Mark my sort**. The page compares your sort with the correct rule and with seven mistaken
   ones, and draws where the temperature drops on every card.
3. Open **See the working** for a card's sums, and for sliders that change a copy of its numbers.
4. Press **Deal the next hand**, and go on until you finish. **Progress** keeps the finish, to show
   to a teacher.

For example, press 2 nine times, which files every card under the layers, and mark the sort. The
page names the mistake: "Only solids resist heat."

### One card, worked

A granite barn wall has still air inside (h = 8), 100 mm of granite (k = 2.8) and a strong wind
outside (h = 50). A surface resists by 1/h, and a layer by its thickness in meters over its k.

| Part | Sum | Resistance, m²·K/W |
|-|-|-|
| Inner surface | 1 / 8 | 0.125 |
| Solid layers | 0.1 / 2.8 | 0.036 |
| Outer surface | 1 / 50 | 0.020 |

The largest is the first, so the card goes under the **inner surface**, however thick the stone looks.
With 600 mm of granite the layers resist by 0.214, and win. **Formulas** has the sums for a pipe.

## What's proved, in short

It's proved that every card has one clear answer by its calculated resistances, that a hand is marked
once, and that a mistake is named only if it explains more of the sort than the correct rule does. So
are the rules for overcoming mistakes and finishing. Every deal is checked to separate the likeliest
mistakes.

The proofs cover the rules, and not the screen. The formulas themselves are only tested. So are
dragging, the keys, saving, and all the words, numbers and drawings that the page shows.

## The rules

Only what's marked *proved* or *checked* holds for every input. The rest is at most tested. *Checked on
every deal* means that the dealer tries hands until one passes, and it's proved that no other is dealt.
A card *tests* a mistake if that mistake would file it wrongly.

### Cards (card.stet, heat.stet)

- *Proved:* a card's answer resists at least 1.5 times as much as each other part. No card with such a
  lead is discarded as a near tie, if its resistances are between 10⁻¹² and 10¹². A saved card's lead is
  *checked on every load*.
- *Proved:* the resistances depend only on the card's own diameter, thicknesses, h and k. So correcting
  a k in materials.stet doesn't change a card that has been dealt.
- The formulas agree with sums by hand, and with a second calculation on all that the catalog can draw.
- A card prints the same numbers in the deck, in a pile and once it's marked.
- "Solid layers" means all of them together, including a window's thin gap of trapped air.
- No dealt card has a face above 100 °C against still, flowing or sea water. A saved hand or the sliders
  can show one.

### Dealing (dealer.stet, chooser.stet, twins.stet)

- *Proved:* the three likeliest mistakes are those that match the most placements of the last sort, with
  the earlier ranking breaking ties. A mistake that was named alone is among them.
- *Checked on every deal:* any two of those three and the correct rule disagree on at least two cards.
  Every mistake is tested by at least one card, and every open one by two.
- *Checked on every deal:* if the cards were flat, each would have one part that resists most, and on
  at least one card it wouldn't be the answer. A lead of a billionth or less counts as a tie. It's only
  tested that this finds the ties that a sum by hand would.
- *Checked on every deal:* a hand has seven titles, and two pairs of *twins* that differ in different
  ways. Twins have one title and different answers, and differ only in a layer's thickness, a layer's
  material with its k, or one side's fluid with its h.
- Twins' fluids are two different fluids at one temperature. Seventeen scenes can be twins, with a wall,
  a pipe and a window for each way, and each is also dealt alone, in either form.
- A hand has every kind of card and at least two for each pile, and seldom repeats the last hand's
  scenes. The dealer finds one for any three likeliest mistakes, with none open or all seven.
- *Proved:* cards are dealt in the order that a shuffle left them. It's only tested that the deck keeps
  that order, and that no place or pair of places favors an answer or a twin.
- *Proved:* every hand's seed is a random number, out of a billion, that the page has just drawn. Chance
  can still repeat a card.
- Nothing points out twins until they're marked. So a screen reader hears every card's place in the
  deal, as in "Garden hose, card 3".

### Marking (hand.stet, session.stet, hand_in.stet)

- *Proved:* filing and marking never change a hand's cards. Marking succeeds just when every card is
  filed and the hand hasn't been marked. The only move left is then to deal the next hand, which doesn't
  lose, change or repeat a result.
- A press of **Mark my sort** that begins or ends while a card is lifted marks nothing, and a notice
  says why. The card goes back to its pile, unless it's being dragged.
- An open working or a lifted card never carries over to another hand.

### The diagnosis (diagnosis.stet, mistakes.stet)

- *Proved:* a mistake is named just when it matches more of the nine placements than the correct rule
  does, matches at least seven, and no other matches more. So ties are all named, and a perfect sort has
  none. Asking for seven means that guesses are seldom given a name.
- Each hand is diagnosed by itself, whatever came before.
- A lead of one card is called a *hint*. One slip gives a hint if that's the only card that tests some
  mistake, which is true of about one slip in 24 (1,503 of 36,000, over 2,000 first hands). Asking for a
  lead of two would often leave the mistake about pipes unnamed until the second hand.
- A mistake's advice, followed to the letter, gives the right pile for the cards that test it, if it's
  for that shape and has a sum to do. The advice on pipes compares all three parts.

| Mistake | Where it files a card | What a wrong card's line quotes |
|-|-|-|
| The thickest layer matters most | the layers, just when one is 20 mm or more | the thickest layer, as thick enough or too thin |
| A poor conductor always wins | the layers, just when one has a k of 0.3 or less | the lowest k, as poor enough or too good |
| Only solids resist heat | the layers | the h of the surface that's the answer |
| The side with the lowest h always wins | the surface with the lower h | both values of h, and if they're equal, that neither is lower |
| A bigger h resists more | the surface with the bigger h, unless the answer is the layers | both values of h |
| Heat is held up on the hot side | the hotter surface, unless the answer is the layers | both temperatures |
| A pipe is just a rolled-up wall | rightly if it's flat, and a pipe as if it were flat | the ratio of the areas, and what would resist most if it were flat |

The middle column is *proved*, except for where the last mistake files a pipe. Where that column leaves
the surface open, a mistake picks the one that resists more, or the inner if they're equal.

### The feedback (review.stet, blame.stet, clues.stet)

- *Proved:* a card is *down to* a mistake just when it's wrong, the diagnosis names that mistake, and the
  mistake would file it in the same pile.
- A card has a line for each mistake that it's down to, and no other. For a hint, the line says "may".
- *Proved:* the thickest layer and the lowest k are found correctly, and a tie goes to the innermost. A
  card that's down to either mistake, and isn't under the layers, has the layers as its answer.
- A wrong card's mark says how many times as much the answer resists, to two significant figures. From
  100 up, a half rounds up.
- Only once it's marked, a pipe shows its rings, its outer diameter in full, and the ratio of its areas
  to one decimal place, with a half rounding up.
- The working's drawings and figures follow its sliders. The marked card, its lines and the results don't.
- Marked twins are shown together, with their difference picked out and a sentence on how it moved the
  answer, and a screen reader names each by that difference. Twins with a wrong card come first, and
  twins that are both right come last.
- Cards that are side by side keep their drawings level.
- With a dark or a light contrast theme, every picked-out phrase can be read and still stands out.

### Overcoming and finishing (standing.stet, finishing.stet)

These are all *proved*. They leave out hands from before there was a finish, which are under Saving.
- Whenever a diagnosis names a mistake, even as a hint or in a tie, it's *open* with a count of 0.
- At each later marking, the count returns to 0 if any card that tests it is filed where the mistake
  would file it. Otherwise each card that tests it and is filed right adds 1. At 4 or more it's
  *overcome*, and stays so unless it's named again.
- A student finishes at the first marking that leaves no mistake open, if that hand and the one before
  it each have at least 8 right. The finish gives the hands taken, the cards right in them and the
  mistakes overcome. No later hand changes it.
- A hand counts once, when it's marked.
- Nobody finishes on a hand in which all nine cards are where one mistake files them. Nobody finishes on
  one in which each twin shares its partner's pile, or on the hand after it.
- Two perfect hands in a row are always enough.

Showing all this is only tested. Progress and the feedback list each mistake that has ever been named,
and no other. The feedback says what's still needed, and celebrates the finish on the hand that earned
it. The finish has no name or date, and stays in Progress until the student starts over.

### Saving (study.stet, old_saves.stet)

- *Proved:* **Start over** does nothing until the student has confirmed it.
- *Checked by the compiler:* only session.stet can assign a session's hand, and the page saves only to
  make a move, to keep its first hand or to start over.
- Reloads, a second tab and erased storage don't bring marked cards back or count a hand twice. A press
  in an out-of-date tab does nothing.
- A hand is marked even if that can't be saved, with a notice. A reload then brings back the last hand
  that was saved, which can be marked again.
- If the save can't be read, as after a rollback, the page says so, shows no hand, and leaves the save
  alone until the student starts over.
- Earlier hands' results are saved, but the current hand's marks and lines are worked out afresh at each
  load. So a change to the formulas would reach it. `stet check` refuses one if a saved card might lose
  its clear answer, but not just because the answer would differ.

Older saves still open.
- A card that was saved without its k gets the one that it showed. A result that was saved without saying
  whether it was a hint isn't called one.
- A saved pipe that would tie if it were flat keeps its score and diagnosis, and its line calls it a tie.
- *Proved:* a hand that was dealt before there was a finish opens the mistakes that it names and adds to
  the finish's totals, and does nothing else. Recognizing one, and opening what that save's earlier hands
  named, is only tested.
- A page from before the finish can't read a newer save, so it asks for a reload and can't drop the finish.

## Limits

- A mistake means the page's version of it, which picks one pile even in a tie. A student who holds it a
  little differently may go uncaught. One for whom "thick" starts well away from 20 mm is often given
  another diagnosis, or none.
- Below 100, a mark's ratio can round an exact half down, as in 1.7 for 1.75.
- Radiation is left out, as Formulas tells the student, and each h is to be taken as printed. On a furnace
  door's face at 455 °C, radiation alone would give an h of about 29, where the card may say 5.
- The flow is steady. The values of h and k are typical ones for teaching, and aren't for design. Nothing
  checks them against a reference, or checks that each scene is a believable object.
- Someone who edits the browser's storage can forge a finish, and a browser crash can lose a minute of saves.
- Stet's pages are experimental, and this one has only been tried in Chromium.

## Working on it

The tests need node and Chromium, which is found on PATH or by CHROME_PATH. The one script,
test/contrast_themes.py, also needs python3.

    stet test --scripts   # runs the tests and the script, in a few minutes
    stet prove            # proves the claims
    stet release          # writes the site to site/dist

The code is all in site/src, with each file's tests and styles beside it.

| Job | Files |
|-|-|
| The physics | materials, assembly, heat, card |
| Dealing | round_numbers, scene, catalog, twins, chooser, dealer |
| Marking and diagnosis | hand, mistakes, diagnosis, standing, session, finishing |
| The page's state, and older saves | study, old_saves |
| Sorting | board, hand_in, pile, card_face, section, textures, keys |
| Feedback | verdict, lessons, evidence, review, groups, twin_note, profile, drops, pipe_end, numbers, sums, working, what_if |
| A wrong card's lines | blame, clues, blame_note |
| The way to the finish | outlook, mistake_list, certificate |
| The frame | app, help, progress, start_over, titled_dialog |
| Helpers for tests | samples (cards), sorts (sorts and hands), staged (the page on a chosen hand), lifting, pupil (a student who reads the screen) |

Spec functions, `rules_match_lessons`, the pupil's sums and the tests' plain models repeat the code on
purpose, so don't merge them with it.

The page uses Stet's look, sortable board, data table, dialogs, toasts, tooltips, shortcuts and icons. The
lines on a card and the tiles beside the diagnosis aren't data tables, since they're parts of a picture,
and have to keep their order and their shape on a phone. The list of mistakes is a plain list, since it
has at most seven lines and no columns to sort.
