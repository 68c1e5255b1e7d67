import random
import ./card { Card }

fn cards_from(scene: Scene) -> List<Card> {
  var rng = random.new(1), cards = List<Card>()
  for _ in 0..60 {
    if scene.draw(edit rng) is some(card) { cards.push(card) }
  }

  cards
}

test "every scene often makes a clear card" {
  for scene in scenes { expect cards_from(scene).size >= 15 }
}

test "titles differ, and just the pipes have a bore" {
  expect Set.of(scenes.map(scene => scene.title)).size == scenes.size
  expect scenes.all(scene => (scene.kind == :pipe) == (scene.bore is not none))
}

test "a scene's answer can depend on its numbers, and its near ties are dropped" {
  barn = scenes.first_where(scene => scene.title == "Granite barn wall") else panic("no barn")
  answers = cards_from(barn).map(card => card.answer())
  expect answers.has(:inner) and answers.has(:layers) and answers.size < 60
}
