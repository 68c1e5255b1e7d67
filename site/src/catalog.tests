import random
import ./assembly { Assembly, Fluid, Layer }
import ./card { Card }
import ./round_numbers { between }
import ./samples { door, granite_wall, printed }
import ./twins { Way }

fn cards_from(scene: Scene) -> List<Card> {
  var rng = random.new(1), cards = List<Card>()
  for _ in 0..60 {
    if scene.draw(edit rng) is some(card) { cards.push(card) }
  }

  cards
}

test "every scene often makes a clear card" {
  for scene in scenes { expect cards_from(scene).size >= 15 }
}

test "titles differ, and just the pipes have a bore" {
  expect Set.of(scenes.map(scene => scene.title)).size == scenes.size
  expect scenes.all(scene => (scene.kind == :pipe) == (scene.bore is not none))
}

test "a scene's answer can depend on its numbers, and its near ties are dropped" {
  barn = scenes.first_where(scene => scene.title == "Granite barn wall") else panic("no barn")
  answers = cards_from(barn).map(card => card.answer())
  expect answers.has(:inner) and answers.has(:layers) and answers.size < 60
}

// Every set of numbers that the catalog can draw, near ties included.
pub fn every_assembly() -> List<Assembly> { scenes.flat_map(scene => assemblies_of(scene)) }

// Every card that the catalog can draw.
pub fn every_card() -> List<Card> {
  scenes.flat_map(
    scene => assemblies_of(scene).filter_map(it => Card.of(scene.title, scene.kind, it))
  )
}

// Every set of numbers that a scene can be drawn with, in either of its forms.
fn assemblies_of(scene: Scene) -> List<Assembly> {
  var other = scene
  match scene.twist {
    none | some(:thickness(_)) => return untwisted_assemblies(scene)
    some(:material(at, material)) => other.layers[at].0 = material
    some(:inner_fluid(medium)) => other.inner.0 = medium
    some(:outer_fluid(medium)) => other.outer.0 = medium
  }

  untwisted_assemblies(scene) + untwisted_assemblies(other)
}

fn untwisted_assemblies(scene: Scene) -> List<Assembly> {
  var stacks: List<List<Layer>> = [[]]
  for (material, least, most) in scene.layers {
    stacks = stacks.flat_map(stack => between(least, most).map(mm => stack + [Layer(material, mm)]))
  }

  sides = [scene.inner, scene.outer].map(((medium, celsius)) => {
    between(medium.least_h, medium.most_h).map(h => Fluid { medium, celsius, h })
  })

  var flat = List<Assembly>()
  for layers in stacks {
    for inner in sides[0] {
      for outer in sides[1] { flat.push(Assembly { shape: :flat, inner, layers, outer }) }
    }
  }

  (narrowest, widest) = scene.bore else return flat
  between(narrowest, widest).flat_map(bore => flat.map(it => Assembly { ..it, shape: :pipe(bore) }))
}

test "a scene is drawn only with its own numbers" {
  for scene in scenes {
    possible = assemblies_of(scene)
    for card in cards_from(scene) { expect possible.has(card.assembly) }
  }
}

test "no card that could be drawn has a face above 100 °C against water that isn't boiling" {
  for assembly in every_assembly() {
    (inner, outer, drops) = (assembly.inner, assembly.outer, printed(assembly).drops())
    for (fluid, face) in [
      (inner, F64(inner.celsius) - drops[0]),
      (outer, F64(outer.celsius) + drops[2]),
    ] {
      if fluid.medium is :still_water | :flowing_water | :sea_water { expect face <= 100.0 }
    }
  }
}

fn twins_from(scene: Scene, draws: Int = 400) -> List<(Card, Card)> {
  var rng = random.new(1), pairs = List<(Card, Card)>()
  for _ in 0..draws {
    if scene.draw_twins(edit rng) is some(pair) { pairs.push(pair) }
  }

  pairs
}

test "at least twelve scenes can be twins, with walls, pipes and windows for each way" {
  twisted = scenes.filter(scene => not twins_from(scene).is_empty())
  expect twisted.size >= 12 and twisted == scenes.filter(scene => scene.twist is not none)
  for way in Way.all {
    expect Set.of(twisted.filter(it => it.twist?.way() == way).map(it => it.kind)).size == 3
  }
}

test "a scene with a twist often makes twins, from its own numbers and in its own way" {
  for scene in scenes.filter(it => it.twist is not none) {
    (possible, pairs) = (assemblies_of(scene), twins_from(scene))
    expect pairs.size >= 20
    for (one, other) in pairs {
      expect possible.has(one.assembly) and possible.has(other.assembly)
      expect twins.difference(one, other)?.way() == scene.twist?.way()
    }
  }
}

test "a scene with a twist can have either answer when it's dealt alone" {
  for scene in scenes.filter(it => it.twist is not none) {
    expect Set.of(cards_from(scene).map(card => card.answer())).size >= 2
  }
}

test "the steel and pine doors can be dealt as twins, and so can 100 and 600 mm of granite" {
  (title, one, other) = each(
    ("Storehouse door", door(:steel), door(:pine)),
    ("Granite barn wall", granite_wall(100.0), granite_wall(600.0)),
  )
  scene = scenes.first_where(it => it.title == title) else panic("there's no such scene")
  expect twins_from(scene, draws: 10000).any(it => it.0.assembly == one and it.1.assembly == other)
}
