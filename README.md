# What Slows the Heat

A sorting exercise for students of heat transfer. You file nine walls, pipes and windows by what
resists heat most, and the page works out which rule you were really using.

1. Drag each card to the **inner surface**, the **solid layers** or the **outer surface**. The
   buttons under the deck do the same, and so do the keys 1, 2 and 3.
2. Press **Mark my sort**. The page compares the whole sort with the correct rule and with seven
   mistaken ones, and draws where the temperature drops on every card.
3. Open **See the working** for a card's sums, and for sliders that change a copy of its numbers.
4. Deal the next hand, which is chosen to tell your three likeliest mistakes apart.

There's no server. Your hand and your results are kept in the browser.

The page is written in Stet, whose pages are experimental. It has only been tried in Chromium.

    stet run --watch    # serves the page
    stet test           # runs the tests, some of them in Chromium
    stet prove          # proves the claims
    stet release        # writes the site to site/dist

## The rules that it keeps

**Every dealt card has one clear answer** (card.stet).
- Proved: on any card that can exist, the answer's calculated resistance is at least 1.5 times that
  of each other part.
- Only tested: that the resistances are calculated correctly, and that no more than the near ties
  are discarded. The tests use sums done by hand, and a second calculation that reads its numbers
  off the screen.

**Each card is marked once, from the numbers that the student saw** (hand.stet, session.stet).
- Proved: filing and marking never change a card. Marking succeeds just when every card is filed and
  the hand hasn't been marked. After that, no card can be moved. Dealing the next hand doesn't lose,
  change or repeat a result.
- Only tested: that the page prints the numbers that it marks from, and that reloads, a second tab
  and the sliders leave the marks alone.

**A misconception is named only when it explains more placements than the correct rule**
(diagnosis.stet).
- Proved: every mistake in a diagnosis matches more of the placements than the correct rule does,
  and a perfect sort is never diagnosed with one.
- Only tested: where each mistaken rule files a card, and that the feedback names no other mistake.

**The next hand separates the likeliest misunderstandings** (dealer.stet).
- Checked on every deal: any two of the three likeliest mistakes and the correct rule disagree on at
  least two cards. It's proved that the dealer returns no hand that fails this check.
- Proved: the mistakes are ranked by how many placements of the sort they match.
- Only tested: that the dealer finds such a hand, for all 35 sets of three mistakes, and that it's
  given the latest ranking.

The drawings, the working, dragging and the keys are only tested.

## Choices that the brief left open

- Beating the correct rule isn't enough for a mistake to be named. It also has to be the best fit,
  and to explain at least seven of the nine cards, so that guesses are seldom given a name. A lead
  of one card is called a hint. Rules that tie for the best fit are all named.
- Each hand is diagnosed by itself. Earlier hands only break ties in choosing what to deal next.
- "Solid layers" means all of the layers together, including a window's thin gap of trapped air.
- The flow is steady, and each h includes any radiation. The values of h and k are typical ones for
  teaching, and aren't for design.

## The code

It's all in site/src, with each file's tests and styles beside it.

| Job | Files |
|-|-|
| The physics | materials, assembly, heat, card |
| Dealing | round_numbers, scene, catalog, chooser, dealer |
| Marking and diagnosis | hand, mistakes, diagnosis, session |
| The page's state | study |
| Sorting | board, pile, card_face, section, textures, keys |
| Feedback | verdict, lessons, evidence, review, profile, drops, numbers, sums, working, what_if |
| The frame | app, help, progress, titled_dialog |

It uses Stet's look, sortable board, data table, dialogs, toasts, tooltips, shortcuts and icons. The
lines on a card and the tiles beside the diagnosis aren't data tables, since they're parts of a
picture, and have to keep their order and their shape on a phone.
