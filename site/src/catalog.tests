import random
import ./assembly { Assembly, Fluid, Layer }
import ./card { Card }
import ./pupil { Printed }
import ./round_numbers { between }

fn cards_from(scene: Scene) -> List<Card> {
  var rng = random.new(1), cards = List<Card>()
  for _ in 0..60 {
    if scene.draw(edit rng) is some(card) { cards.push(card) }
  }

  cards
}

test "every scene often makes a clear card" {
  for scene in scenes { expect cards_from(scene).size >= 15 }
}

test "titles differ, and just the pipes have a bore" {
  expect Set.of(scenes.map(scene => scene.title)).size == scenes.size
  expect scenes.all(scene => (scene.kind == :pipe) == (scene.bore is not none))
}

test "a scene's answer can depend on its numbers, and its near ties are dropped" {
  barn = scenes.first_where(scene => scene.title == "Granite barn wall") else panic("no barn")
  answers = cards_from(barn).map(card => card.answer())
  expect answers.has(:inner) and answers.has(:layers) and answers.size < 60
}

// Every set of numbers that a scene can be drawn with.
fn assemblies_of(scene: Scene) -> List<Assembly> {
  var stacks: List<List<Layer>> = [[]]
  for (material, least, most) in scene.layers {
    stacks = stacks.flat_map(stack => between(least, most).map(mm => stack + [Layer(material, mm)]))
  }

  sides = [scene.inner, scene.outer].map(((medium, celsius)) => {
    between(medium.least_h, medium.most_h).map(h => Fluid { medium, celsius, h })
  })

  var flat = List<Assembly>()
  for layers in stacks {
    for inner in sides[0] {
      for outer in sides[1] { flat.push(Assembly { shape: :flat, inner, layers, outer }) }
    }
  }

  (narrowest, widest) = scene.bore else return flat
  between(narrowest, widest).flat_map(bore => flat.map(it => Assembly { ..it, shape: :pipe(bore) }))
}

fn printed(assembly: Assembly) -> Printed {
  Printed {
    title: "",
    bore: if assembly.shape is :pipe(bore) { bore } else { none },
    inner_h: assembly.inner.h,
    layers: assembly.layers.map(layer => (F64(layer.mm), F64(layer.k))),
    outer_h: assembly.outer.h,
    temperatures: [],
    lines: [],
  }
}

test "a scene is drawn only with its own numbers" {
  for scene in scenes {
    possible = assemblies_of(scene)
    for card in cards_from(scene) { expect possible.has(card.assembly) }
  }
}

// A lead of exactly 1.5 may round either way.
test "the pupil's sums agree on every card that could be dealt, and on every near tie" {
  for scene in scenes {
    for assembly in assemblies_of(scene) {
      parts = printed(assembly).resistances().sorted()
      if Card.of(scene.title, scene.kind, assembly) is some(card) {
        expect Int(card.answer()) == printed(assembly).right_pile()
        expect parts[2] / parts[1] > 1.499999
      } else {
        expect parts[2] / parts[1] < 1.500001
      }
    }
  }
}
