import ./catalog
import ./diagnosis
import ./hand { Placement }

test "there's a hand for any three suspects, and it's found long before the dealer gives up" {
  set_time_limit(2m)
  var rng = random.new(7)
  for third in 0..Mistake.all.size {
    for second in 0..third {
      for first in 0..second {
        suspects = [Mistake.all[first], Mistake.all[second], Mistake.all[third]]
        var found = 0
        for _ in 0..60 {
          if will_do(chooser.propose(edit rng, suspects, []), suspects) { found += 1 }
        }

        expect found >= 6
      }
    }
  }
}

test "a hand has nine different scenes, of every kind, and two or more for each pile" (
  seed: Int,
  ranking: List<Mistake>,
) {
  cards = deal(seed, ranking)
  expect Set.of(cards.map(card => card.title)).size == 9
  expect Set.of(cards.map(card => card.kind)).size == 3
  for part in Part.all { expect cards.count(card => card.answer() == part) >= 2 }
}

test "every scene gets dealt" {
  set_time_limit(2m)
  var titles = Set<Text>(), rng = random.new(3)
  for seed in 0..500 {
    for card in deal(seed, rng.sample(Mistake.all, 3)) { titles.add(card.title) }
  }

  expect catalog.scenes.map(scene => scene.title).filter(title => not titles.has(title)) == []
}

test "a student who follows one mistake has just that one named by their second hand" {
  set_time_limit(2m)
  mistake = Mistake.all[each(0..Mistake.all.size)]
  for seed in 0..20 {
    first = sort_by_rule(deal(seed, Mistake.all), mistake)
    ranking = diagnosis.rank(first, Mistake.all)
    second =
      sort_by_rule(deal(seed + 100, ranking, recent: first.map(it => it.card.title)), mistake)
    expect diagnosis.diagnose(second) == [mistake]
  }
}

fn sort_by_rule(cards: [Card], mistake: Mistake) -> List<Placement> {
  cards.map(card => Placement { card, pile: mistake.pick(card) })
}
