# What Slows the Heat

A sorting exercise for students of heat transfer. You file nine walls, pipes and windows by what
resists heat most, and the page works out which rule you were really using.

1. Drag each card to the **inner surface**, the **solid layers** or the **outer surface**. The
   buttons under the deck do the same, and so do the keys 1, 2 and 3.
2. Press **Mark my sort**. The page compares the whole sort with the correct rule and with seven
   mistaken ones, and draws where the temperature drops on every card. A marked pipe also shows its
   rings, its outer diameter, and how many times the inner area its outer area is. A wrong card
   that's down to a misconception says what on it led you astray.
3. Open **See the working** for a card's sums, and for sliders that change a copy of its numbers.
   There a pipe's rings, diameter and areas follow the sliders.
4. Deal the next hand, which is chosen to tell your three likeliest mistakes apart, and to test
   each mistake that you haven't yet overcome.
5. Finish, with two hands in a row of at least 8 right and no mistake open. **Progress** keeps the
   finish, to show to a teacher.

There's no server. Your hand and your results are kept in the browser.

The page is written in Stet, whose pages are experimental. It has only been tried in Chromium.

    stet run --watch    # serves the page
    stet test           # runs the tests, some of them in Chromium; --scripts adds contrast themes
    stet prove          # proves the claims
    stet release        # writes the site to site/dist

## What led the student astray

A wrong card is *down to* a misconception if the hand's diagnosis names it, and it would file the
card just where the student did. The card then has a line under its mark, with the misconception in
its usual words and what on this card was misleading.

| Misconception | The line quotes |
|-|-|
| The thickest layer matters most | the thickest layer and its thickness, as thick enough or too thin |
| A poor conductor always wins | the layer with the lowest k and that k, as poor enough or too good |
| Only solids resist heat | the h of the surface that's the answer |
| The side with the lowest h always wins | both values of h |
| A bigger h resists more | both values of h |
| Heat is held up on the hot side | both temperatures |
| A pipe is just a rolled-up wall | the ratio of the areas, as the card prints it |

- Where layers tie, the innermost is quoted.
- A pipe's line also says which part would resist most if it were flat. A pipe whose two largest
  resistances would then be equal is never dealt. If a saved hand has one, it keeps its score and
  diagnosis, and its line says that the two would tie.
- Where the diagnosis is a tie, a card has a line for each of those misconceptions that it's down to.
  Where it's only a hint, the line says "may".
- No other card has a line. So a slip that happens to match some rule which the diagnosis doesn't
  name has none, and nor has any card when no mistaken rule stands out.
- Each twin has its own line. Cards that are side by side keep their drawings level.
- The lines are worked out from the marked hand, and aren't saved. So a hand that was marked before
  there were lines has them too, and the sliders leave them alone.

## Twins, overcoming and finishing

**Twins.** Every hand has two pairs of twins, and no other repeated title. Twins have the same title
and different answers, and differ in just one way: a layer's thickness, a layer's material with its
k, or one side's fluid with its h. A hand's two pairs use different ways. Nothing points them out
until they're marked. Then a pair is shown together, among the wrong cards if either is wrong, with
the difference picked out and a sentence on how it moved the answer.

**Overcoming a mistake.** A card *tests* a mistake if that mistake would file it wrongly.
- Whenever a diagnosis names a mistake, even as a hint or in a tie, it's *open* with a count of 0.
- At each later marking, the count returns to 0 if any card that tests it is filed where the mistake
  would file it. Otherwise each card that tests it and is filed right adds 1.
- At 4 or more it's *overcome*, and stays so unless it's named again.
- Every hand has at least two cards that test each open mistake.
- Progress and the feedback list each mistake that has ever been named, and no other.

**Finishing.** A student finishes at the first marking that leaves no mistake open, if that hand and
the one before it each have at least 8 right. Until then the feedback says what's still needed. The
finish gives the hands taken, the cards right in them and the mistakes overcome. Play can go on, but
the finish stays in Progress as it was until the student starts over.

**Hands that were dealt before there was a finish** open the mistakes that they name, and are
included in the finish's totals. They do nothing else toward overcoming or finishing.

## The rules that it keeps

Two gaps apply to all of these.
- The proofs cover the rules, and not the screen. It's only tested that a drag or a press makes the
  move that the student meant, and that the piles, score and diagnosis are shown as they were worked
  out.
- A mistaken rule means the page's version of it, which picks one pile even in a tie. A student with
  the same misconception may pick another, and so go uncaught. That can't happen with the mistake
  about pipes, since no card is dealt on which it has a tie.

**Every dealt card has one clear answer** (card.stet).
- Proved: on any card that can exist, the answer's calculated resistance is at least 1.5 times that
  of each other part. That includes twins. A card with such a lead is never taken for a near tie, as
  long as its resistances are between 10⁻¹² and 10¹².
- Checked on every load: a saved card still has a clear answer.
- Only tested: that the resistances are calculated correctly. The tests use sums done by hand, and a
  second calculation, which reads its numbers off the screen and is also run on every set of numbers
  that the catalog can draw.
- Only tested, on all those sets of numbers: no face is above 100 °C against still, flowing or sea
  water. A saved hand or the sliders can still show one.

**Each card is marked once** (hand.stet, session.stet, app.stet).
- Proved: filing and marking never change a hand's cards. Marking succeeds just when every card is
  filed and the hand hasn't been marked. After that, the only move left is to deal the next hand,
  which doesn't lose, change or repeat a result.
- Proved: **Start over** does nothing until the student has confirmed it.
- Checked by the compiler: only session.stet can assign a session's hand, and the page saves only to
  make a move, to keep its first hand or to start over.
- Only tested: that a hand is marked just as it's shown. A press of **Mark my sort** that begins or
  ends while a card is lifted marks nothing, and a notice says why. The card goes back to its pile,
  unless it's being dragged. The tests lift a card by the keys, a tap on its handle, a mouse and a
  finger, and press with a mouse, a finger, Enter, Space and a screen reader's bare click.
- Only tested: the saving itself, in study.stet. So it's only tested that reloads, a second tab and
  erased storage don't bring marked cards back, that a press in an out-of-date tab does nothing, and
  that a save which can't be read is left alone until the student agrees to erase it.
- If a marking can't be saved, a reload does bring the hand back, to be marked again.

**It's marked from the numbers that the student saw** (heat.stet).
- Proved: a card's resistances depend only on its own diameter, thicknesses, h and k. So correcting
  a k in materials.stet doesn't change the answer to a card that has been dealt.
- Only tested: that the page prints those numbers in the deck, in a pile and on the marked card, that
  the sliders leave them alone, and that a card from the first version, which saved no k, gets the
  one that it showed.
- Only tested: that a marked pipe's outer diameter and areas come from those numbers too, whatever is
  done with the sliders, and that an unmarked card shows neither.
- Only tested: that an open working or a lifted card never carries over to another hand.

**A misconception is named only when it explains more placements than the correct rule**
(diagnosis.stet, mistakes.stet).
- Proved: every mistake in a diagnosis matches more of the placements than the correct rule does,
  and a perfect sort is never diagnosed with one. In a hand of nine, such a mistake is named just
  when it also matches at least seven, and no other matches more.
- Proved: each mistake except the one about pipes blames the layers just when its lesson says,
  including at exactly 20 mm and at a k of 0.3. When a mistake about h or the hot side blames a
  surface, it's the one that its lesson says. The mistake about pipes gets every flat card right.
- Only tested: the rest of where each mistake files a card, including where the mistake about pipes
  files a pipe. So are the lessons' words, and which diagnoses are called hints.
- Only tested: that a mistake's advice, followed to the letter, gives the right pile. It's tried on
  every card in the catalog that the mistake gets wrong, if the advice is for that shape and has a sum
  to do. The advice on pipes compares all three parts, and is also tried on generated pipes.

**A card's line fits the pile where it was filed, and quotes only that card's numbers**
(blame.stet, clues.stet).
- Proved: a card is put down to a misconception just when it's wrong, the diagnosis names that
  misconception, and it would file the card in the same pile. So it's never one that fits the sort no
  better than the correct rule, or worse than another mistake.
- Proved: the thickest layer and the layer with the lowest k are found correctly, and a tie goes to
  the innermost.
- Proved: a card that's down to thickness is under the layers just when it has a layer of 20 mm or
  more. Otherwise the layers are its answer. The same goes for a poor conductor, and a k of 0.3 or less.
- Proved: a card that's down to h or to the hot side is under the surface that the mistake blames: the
  one with the lower h (unless they're equal), the bigger h or the hotter fluid.
- Proved: a card that's down to the mistake about pipes is a pipe. What its line says would resist
  most or tie "if it were flat" is only tested, by exact fractions, on every pipe that the catalog can
  draw.
- Only tested: the words, including "may", and the numbers in them, which are checked for each mistake
  on every card that the catalog can draw. It's also only tested that each card shows its own lines,
  and only once it's marked, that sliders and reloads leave them alone, and that drawings stay level.

**The next hand separates the likeliest misunderstandings** (dealer.stet, session.stet).
- Checked on every deal: any two of the three likeliest mistakes and the correct rule disagree on at
  least two cards. Each of the seven mistakes gets at least one card wrong, and each open one at least
  two. So following the page's version of a mistaken rule never gives a perfect score. It's proved
  that no hand that fails this check is dealt.
- Checked on every deal: if the cards were flat, each would have one part that resists most, and on at
  least one card that part wouldn't be the answer. So a student who treats every pipe as flat never
  gets nine of nine. It's proved that no hand that fails this check is dealt. A lead of a billionth or
  less counts as a tie, and it's only tested that this finds the ties that a sum by hand would.
- Proved: the three likeliest are those that match the most placements of the last sort, with the
  earlier ranking breaking ties. A mistake that was named alone is always among them.
- Only tested: that the dealer finds such a hand, for all 35 sets of three mistakes, with none open
  and with all seven, that it has every kind of card and at least two for each pile, and that it
  seldom repeats the last hand's scenes.

**Every hand has two pairs of twins** (twins.stet, dealer.stet).
- Checked on every deal: the hand has seven titles, and two pairs that differ in different ways. In
  each pair the answers differ, and the numbers are the same apart from one thickness, one material
  with its k, or one fluid with its h. It's proved that no hand that fails this check is dealt.
- Only tested: that 17 scenes can be twins, with a wall, a pipe and a window for each way, that nothing
  points twins out before marking, and how they're shown afterward. That each is a believable object
  was only judged by reading catalog.stet.

**A finish is earned** (standing.stet, session.stet).
- Proved: a marking opens, counts and overcomes each mistake just as the rules above say. It makes a
  finish just when the rule for finishing is met for the first time. That finish has the totals of all
  the hands so far and the mistakes overcome, and no later hand changes it.
- Proved: nobody finishes on a hand in which all nine cards are where one mistaken rule files them.
  Nobody finishes on one in which each twin is in the same pile as its partner, or on the hand after it.
- Proved: two perfect hands in a row are enough, however the student stood before them.
- Proved: a hand counts once. Filing cards doesn't change where the student stands, and once the hand
  is marked nothing does until the next marking. Reloads, other tabs and the sliders are only tested.
- Those rules leave out hands that were dealt before the page had a finish. It's proved that such a
  hand opens the mistakes that it names and adds to the totals, and does nothing else. Recognizing one
  in an old save, and opening what that save's earlier hands named, is only tested.
- Only tested: the list of mistakes, the words on what's still needed, and the finish as it's shown.

**A card's place in the deck says nothing about its answer** (chooser.stet, session.stet).
- Proved: a hand is dealt with its cards in just the order that a shuffle left them.
- Only tested: that the session and the deck keep that order, and that neither the shuffle nor the
  dealer's check favors one. Over 1,000 first hands and 1,000 second hands, no place and no pair of
  places favors an answer. Over 1,000 first hands, no place favors a twin, and neither twin tends to
  come first.

**Each hand is drawn afresh,** whether it's the first, the next or a fresh start (app.stet, study.stet).
- Proved: the dealer's seed is always a random number, out of a billion, that the page has just drawn.
  It's never a fixed one, or one that was kept from an earlier press.
- Only tested: that starting over and dealing really show those new cards, and that hands have few
  cards in common. Nothing stops chance from repeating a card.

With a dark or a light contrast theme, every picked-out phrase can be read and still stands out. That's
only tested, from the pixels that Chromium draws when it emulates one (test/contrast_themes.py).

The drawings, the labels, the working, dragging and the keys are only tested. Nothing checks the
typical values of h and k against a reference.

## Choices that the brief left open

- Beating the correct rule isn't enough for a mistake to be named. It also has to be the best fit,
  and to explain at least seven of the nine cards, so that guesses are seldom given a name. A lead
  of one card is called a hint, except on the record of hands from before hints were saved. Rules
  that tie for the best fit are all named.
- One slip is enough for a hint, if that's the only card that some mistaken rule gets wrong, which is
  true of about one slip in fifty. Asking for a lead of two cards would often leave the mistake about
  pipes unnamed until the second hand.
- A hand is marked even if that can't be saved, with a notice, so that the page works where storage
  is full or blocked. A reload then brings back the last hand that was saved, which can be marked
  again. A browser crash can also lose a minute of saves.
- No answer is saved. The hand on the screen is marked afresh from its numbers at each load, so a
  change to the formulas would reach it. `stet check` refuses such a change if a saved card might
  lose its clear answer, but not just because the answer would be different. Earlier hands' results
  are saved as they were.
- If the saved session can't be read, as after a rollback, the page says so and shows no hand until
  the student starts over.
- Each hand is diagnosed by itself. Earlier hands only break ties in choosing what to deal next, and
  decide which mistakes are open.
- A page from before the finish can't read a newer session. If one is still open in a tab, it asks for
  a reload, where it would otherwise save the session without its finish.
- Before marking, a screen reader hears every card's place in the deal, as in "Garden hose, card 3",
  since numbering only twins would point them out. Afterward a twin is named by its difference.
- Twins that differ in a fluid have two different fluids at one temperature, and never just two values
  of h. A scene that can be twins is also dealt alone, in either form.
- Among marked cards, twins with a wrong card come first, and twins that are both right come last.
- The finish is celebrated in the feedback on the hand that earned it. It has no name or date on it.
- Where a mistaken rule can't choose between two surfaces that resist equally, it picks the inner.
- Where "The side with the lowest h always wins" meets two equal values of h, the card's line says that
  neither is lower.
- A wrong card's mark says how many times as much the answer resists. From 100 up that's rounded to
  two significant figures, as in 76,000, and a half goes up.
- A pipe's outer diameter is printed in full, as the working's sums use it. Only the ratio of its
  areas is rounded to one decimal place, and a half goes up.
- "Solid layers" means all of the layers together, including a window's thin gap of trapped air.

## Limits

- Radiation is left out, and each h is to be taken as printed. A real surface that's very hot
  radiates too, and so resists less than it does on its card. On a furnace door's face at 455 °C,
  radiation alone gives an h of about 29, where the card may say 5. Formulas tells the student that
  it's left out.
- The finish is kept only in the student's browser. Someone who edits what's saved there can forge one.
- The flow is steady. The values of h and k are typical ones for teaching, and aren't for design.

## The code

It's all in site/src, with each file's tests and styles beside it.

| Job | Files |
|-|-|
| The physics | materials, assembly, heat, card |
| Dealing | round_numbers, scene, catalog, twins, chooser, dealer |
| Marking and diagnosis | hand, mistakes, diagnosis, standing, session |
| The page's state, and older saves | study, first_layout |
| Sorting | board, pile, card_face, section, textures, keys |
| Feedback | verdict, lessons, evidence, review, groups, twin_note, profile, drops, pipe_end, numbers, sums, working, what_if |
| A wrong card's lines | blame, clues, blame_note |
| The way to the finish | outlook, mistake_list, certificate |
| The frame | app, help, progress, start_over, titled_dialog |

It uses Stet's look, sortable board, data table, dialogs, toasts, tooltips, shortcuts and icons. The
lines on a card and the tiles beside the diagnosis aren't data tables, since they're parts of a
picture, and have to keep their order and their shape on a phone. The list of mistakes is a plain
list, since it has at most seven lines and no columns to sort.
