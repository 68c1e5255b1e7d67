import ./catalog
import ./diagnosis
import ./samples { printed }
import ./sorts { filed_by }

test "there's a hand for any three suspects, even with every mistake open, and it's found long before the dealer gives up" {
  set_time_limit(2m)
  var rng = random.new(7)
  open = Mistake.all[..each(0, 7)]
  for third in 0..Mistake.all.size {
    for second in 0..third {
      for first in 0..second {
        suspects = [Mistake.all[first], Mistake.all[second], Mistake.all[third]]
        var found = 0
        for _ in 0..60 {
          if will_do(chooser.propose(edit rng, suspects, open, []), suspects, open) { found += 1 }
        }

        expect found >= 6
      }
    }
  }
}

test "a hand has seven different scenes, of every kind, and two or more for each pile" (
  seed: Int,
  ranking: List<Mistake>,
) {
  cards = deal(seed, ranking)
  expect Set.of(cards.map(card => card.title)).size == 7 and cards.size == 9
  expect Set.of(cards.map(card => card.kind)).size == 3
  for part in Part.all { expect cards.count(card => card.answer() == part) >= 2 }
}

test "every scene gets dealt" {
  set_time_limit(2m)
  var titles = Set<Text>(), rng = random.new(3)
  for seed in 0..500 {
    for card in deal(seed, rng.sample(Mistake.all, 3)) { titles.add(card.title) }
  }

  expect catalog.scenes.map(scene => scene.title).filter(title => not titles.has(title)) == []
}

test "a student who follows one mistake has just that one named by their second hand" {
  set_time_limit(2m)
  mistake = Mistake.all[each(0..Mistake.all.size)]
  for seed in 0..20 {
    first = filed_by(mistake, deal(seed, Mistake.all))
    ranking = diagnosis.rank(first, Mistake.all)
    second = filed_by(mistake, deal(seed + 100, ranking, recent: first.map(it => it.card.title)))
    expect diagnosis.diagnose(second) == [mistake]
  }
}

// Everything that's printed on a card, a feature at a time, with the way in which twins may differ
// there.
fn features(card: Card) -> List<(Text, Text)> {
  (inner, outer) = (card.assembly.inner, card.assembly.outer)
  bore = if card.assembly.shape is :pipe(mm) { "{mm}" } else { "" }
  var found: List<(Text, Text)> = [
    ("none", "{card.kind.name} {bore} {inner.celsius} {outer.celsius} {card.assembly.layers.size}"),
    ("fluid", "{inner.medium.label} {inner.h}"),
    ("fluid", "{outer.medium.label} {outer.h}"),
  ]
  for layer in card.assembly.layers {
    found.push(("thickness", "{layer.mm}"))
    found.push(("material", "{layer.material.label} {layer.k}"))
  }

  found
}

fn ways_between(one: Card, other: Card) -> List<Text> {
  var ways = List<Text>()
  for at, (way, printed) in features(one) {
    if features(other).get(at)?.1 != printed { ways.push(way) }
  }

  ways
}

// This goes by what's printed, and shares nothing with twins.stet.
test "200 first hands each have two pairs of twins, of many titles and every way, and seldom side by side" {
  set_time_limit(2m)
  var titles = Set<Text>(), all_ways = Set<Text>(), side_by_side = 0
  for seed in 0..200 {
    cards = deal(seed, Mistake.all)
    expect Set.of(cards.map(card => card.title)).size == 7
    var ways = List<Text>()
    for later, card in cards {
      for at, twin in cards[..later] {
        if twin.title != card.title { continue }
        changed = ways_between(card, twin)
        expect changed.size == 1 and twin.answer() != card.answer()
        ways.push(changed[0])
        all_ways.add(changed[0])
        titles.add(card.title)
        if later == at + 1 { side_by_side += 1 }
      }
    }

    expect ways.size == 2 and ways[0] != ways[1]
  }

  expect titles.size >= 12 and all_ways == Set.of<Text>(["thickness", "material", "fluid"])

  // A fair shuffle puts two pairs in nine side by side, which is 89 of these 400.
  expect 60 <= side_by_side <= 120
}

test "a student who follows one mistake has it named alone in at least 180 of 200 first hands" {
  set_time_limit(2m)
  hands = List.filled_by(200, seed => deal(seed, Mistake.all))
  for mistake in Mistake.all {
    expect hands.count(cards => diagnosis.diagnose(filed_by(mistake, cards)) == [mistake]) >= 180
  }
}

test "a student who works every card as flat by hand meets no tie, and gets a card wrong" {
  set_time_limit(2m)
  open: List<Mistake> = if each(false, true) { [:flat_pipe] } else { [] }
  for seed in 0..200 {
    cards = deal(seed, Mistake.all, open: open).map(card => printed(card.assembly))
    expect cards.all(card => card.piles_if_flat().size == 1)
    expect cards.count(card => not card.piles_if_flat().has(card.right_pile())) >= 1 + open.size
  }
}

test "at least two cards test each open mistake, however unlikely it is" (
  seed: Int,
  ranking: List<Mistake>,
  open: List<Mistake>,
) {
  set_time_limit(2m)
  cards = deal(seed, ranking, open: open)
  for mistake in open {
    expect cards.count(card => mistake.pick(card) != card.answer()) >= 2
  }
}

test "a mistake that's listed as open many times doesn't crowd out the others" {
  expect deal(0, [:flat_pipe], open: List.filled(93, Mistake.insulator)).size == 9
}

// Only narrow pipes test the mistake about pipes, so it's hardest when they've just been seen.
test "with all seven open, a hand is dealt whichever three are likeliest, and whatever was just seen" {
  set_time_limit(2m)
  pipes = catalog.scenes.filter(scene => scene.kind == :pipe).map(scene => scene.title)
  for seed, first in Mistake.all {
    for second in Mistake.all[..seed] {
      for third in Mistake.all[..Int(second)] {
        cards = deal(seed, [first, second, third], recent: pipes, open: Mistake.all)
        expect Mistake.all.all(it => cards.count(card => it.pick(card) != card.answer()) >= 2)
      }
    }
  }
}
