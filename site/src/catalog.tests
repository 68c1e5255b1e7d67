import random
import ./assembly { Assembly, Fluid, Layer, Part }
import ./card { Card }
import ./clues
import ./dealer
import ./lessons
import ./mistakes { Mistake }
import ./round_numbers { between }
import ./samples { boiling_coil, door, granite_wall, printed }
import ./twins { Way }

fn cards_from(scene: Scene) -> List<Card> {
  var rng = random.new(1), cards = List<Card>()
  for _ in 0..60 {
    if scene.draw(edit rng) is some(card) { cards.push(card) }
  }

  cards
}

test "every scene often makes a clear card" {
  for scene in scenes { expect cards_from(scene).size >= 15 }
}

test "titles differ, and just the pipes have a bore" {
  expect Set.of(scenes.map(scene => scene.title)).size == scenes.size
  expect scenes.all(scene => (scene.kind == :pipe) == (scene.bore is not none))
}

test "a scene's answer can depend on its numbers, and its near ties are dropped" {
  barn = scenes.first_where(scene => scene.title == "Granite barn wall") else panic("no barn")
  answers = cards_from(barn).map(card => card.answer())
  expect answers.has(:inner) and answers.has(:layers) and answers.size < 60
}

// Every set of numbers that a scene can be drawn with, in either of its forms.
fn assemblies_of(scene: Scene) -> List<Assembly> {
  var other = scene
  match scene.twist {
    none | some(:thickness(_)) => return untwisted_assemblies(scene)
    some(:material(at, material)) => other.layers[at].0 = material
    some(:inner_fluid(medium)) => other.inner.0 = medium
    some(:outer_fluid(medium)) => other.outer.0 = medium
  }

  untwisted_assemblies(scene) + untwisted_assemblies(other)
}

fn untwisted_assemblies(scene: Scene) -> List<Assembly> {
  var stacks: List<List<Layer>> = [[]]
  for (material, least, most) in scene.layers {
    stacks = stacks.flat_map(stack => between(least, most).map(mm => stack + [Layer(material, mm)]))
  }

  sides = [scene.inner, scene.outer].map(((medium, celsius)) => {
    between(medium.least_h, medium.most_h).map(h => Fluid { medium, celsius, h })
  })

  var flat = List<Assembly>()
  for layers in stacks {
    for inner in sides[0] {
      for outer in sides[1] { flat.push(Assembly { shape: :flat, inner, layers, outer }) }
    }
  }

  (narrowest, widest) = scene.bore else return flat
  between(narrowest, widest).flat_map(bore => flat.map(it => Assembly { ..it, shape: :pipe(bore) }))
}

test "a scene is drawn only with its own numbers" {
  for scene in scenes {
    possible = assemblies_of(scene)
    for card in cards_from(scene) { expect possible.has(card.assembly) }
  }
}

// A lead of exactly 1.5 may round either way.
test "the pupil's sums agree on every card that could be dealt, and on every near tie" {
  for scene in scenes {
    for assembly in assemblies_of(scene) {
      parts = printed(assembly).resistances().sorted()
      if Card.of(scene.title, scene.kind, assembly) is some(card) {
        expect Int(card.answer()) == printed(assembly).right_pile()
        expect parts[2] / parts[1] > 1.499999
      } else {
        expect parts[2] / parts[1] < 1.500001
      }
    }
  }
}

// The numbers that a wrong card's line should have in it. The ratio of the areas is rounded to
// tenths, and a half goes up.
fn numbers_to_quote(mistake: Mistake, assembly: Assembly) -> List<F64> {
  card = printed(assembly)
  (mms, ks) = (card.layers.map(it => it.0).sorted(), card.layers.map(it => it.1).sorted())
  match mistake {
    :thickest => [mms[mms.size - 1]]
    :insulator => [ks[0]]
    :only_solids => [if card.right_pile() == 0 { card.inner_h } else { card.outer_h }]
    :lowest_h | :highest_h => [card.inner_h, card.outer_h]
    :hot_side => [F64(assembly.inner.celsius), F64(assembly.outer.celsius)]
    :flat_pipe => {
      bore = card.bore else panic("it's a pipe")
      [(10.500001 + 20.0 * mms.sum() / bore).floor() / 10.0]
    }
  }
}

test "on every card that could be dealt, each mistake's line has just the numbers that it should" {
  set_time_limit(2m)
  for scene in scenes {
    for assembly in assemblies_of(scene) {
      card = Card.of(scene.title, scene.kind, assembly) else continue
      for mistake in Mistake.all.filter(it => it.is_tested_by(card)) {
        clue = clues.clue(mistake, card)
        words = "{clue.opening}{clue.quote}{clue.ending}".replace("−", "-").replace(",", "")
        expect words.words().list().filter_map(word => word.to_float())
          == numbers_to_quote(mistake, assembly)
      }
    }
  }
}

test "on every pipe that could be drawn, the line says just what would resist most if it were flat" {
  for scene in scenes {
    for assembly in assemblies_of(scene) {
      card = Card.of(scene.title, scene.kind, assembly) else continue
      if not Mistake.flat_pipe.is_tested_by(card) { continue }
      parts = printed(assembly).piles_if_flat().map(pile => Part.all[pile].phrase)
      outcome = if parts.size == 1 { "resist most" } else { "tie" }
      expect clues.clue(:flat_pipe, card).opening.cut('.').0
        == "If it were flat, {parts.join(" and ")} would {outcome}"
    }
  }
}

test "a student who works every card as flat by hand meets no tie, and gets a card wrong" {
  set_time_limit(2m)
  open: List<Mistake> = if each(false, true) { [:flat_pipe] } else { [] }
  for seed in 0..200 {
    cards = dealer.deal(seed, Mistake.all, open: open).map(card => printed(card.assembly))
    expect cards.all(card => card.piles_if_flat().size == 1)
    expect cards.count(card => not card.piles_if_flat().has(card.right_pile())) >= 1 + open.size
  }
}

test "on every card that a mistake gets wrong, its advice leads to the right pile" {
  set_time_limit(2m)
  var followed = Set<Mistake>()
  for scene in scenes {
    for assembly in assemblies_of(scene) {
      card = Card.of(scene.title, scene.kind, assembly) else continue
      for mistake in Mistake.all.filter(it => it.is_tested_by(card)) {
        pile = printed(assembly).pile_by_advice(lessons.advice(mistake)) else continue
        expect Part.all[pile] == card.answer()
        followed.add(mistake)
      }
    }
  }

  expect Mistake.all.filter(it => not followed.has(it)) == [:hot_side]
}

test "the coil that would boil its bath can't be drawn, alone or as a twin" {
  expect not scenes.any(scene => assemblies_of(scene).has(boiling_coil()))
}

test "no card that could be drawn has a face above 100 °C against water that isn't boiling" {
  for scene in scenes {
    for assembly in assemblies_of(scene) {
      (inner, outer, drops) = (assembly.inner, assembly.outer, printed(assembly).drops())
      for (fluid, face) in [
        (inner, F64(inner.celsius) - drops[0]),
        (outer, F64(outer.celsius) + drops[2]),
      ] {
        if fluid.medium is :still_water | :flowing_water | :sea_water { expect face <= 100.0 }
      }
    }
  }
}

fn twins_from(scene: Scene, draws: Int = 400) -> List<(Card, Card)> {
  var rng = random.new(1), pairs = List<(Card, Card)>()
  for _ in 0..draws {
    if scene.draw_twins(edit rng) is some(pair) { pairs.push(pair) }
  }

  pairs
}

test "at least twelve scenes can be twins, with walls, pipes and windows for each way" {
  twisted = scenes.filter(scene => not twins_from(scene).is_empty())
  expect twisted.size >= 12 and twisted == scenes.filter(scene => scene.twist is not none)
  for way in Way.all {
    expect Set.of(twisted.filter(it => it.twist?.way() == way).map(it => it.kind)).size == 3
  }
}

test "a scene with a twist often makes twins, from its own numbers and in its own way" {
  for scene in scenes.filter(it => it.twist is not none) {
    (possible, pairs) = (assemblies_of(scene), twins_from(scene))
    expect pairs.size >= 20
    for (one, other) in pairs {
      expect possible.has(one.assembly) and possible.has(other.assembly)
      expect twins.difference(one, other)?.way() == scene.twist?.way()
    }
  }
}

test "a scene with a twist can have either answer when it's dealt alone" {
  for scene in scenes.filter(it => it.twist is not none) {
    expect Set.of(cards_from(scene).map(card => card.answer())).size >= 2
  }
}

test "the steel and pine doors can be dealt as twins, and so can 100 and 600 mm of granite" {
  (title, one, other) = each(
    ("Storehouse door", door(:steel), door(:pine)),
    ("Granite barn wall", granite_wall(100.0), granite_wall(600.0)),
  )
  scene = scenes.first_where(it => it.title == title) else panic("there's no such scene")
  expect twins_from(scene, draws: 10000).any(it => it.0.assembly == one and it.1.assembly == other)
}
