import json { Json }
import test_tabs { css }
import ./assembly { Layer }
import ./pupil { file_all }
import ./staged

// The first version of the page wrote this, after two hands had been marked.
const first_session: Str = embed "first_layout.json"

test "a session that the first version saved keeps its numbers and its marks" with test_tabs {
  tab = staged.open_saved(first_session)
  expect tab.texts(css(".score")) == ["4 of 9 right"]
  expect tab.texts(css("[aria-label=\"Granite barn wall\"] .given.part-layers"))
    == ["Granite, 200 mm k = 2.8"]
  tab.click("Deal the next hand")
  tab.reload()
  tab.click("Progress")
  expect tab.texts(css("tbody tr:has(.pips)"))
    == ["2 4 “The thickest layer matters most”", "1 2 “Only solids resist heat”"]
  expect tab.texts(css(".mistake-list li"))
    == ["“The thickest layer matters most” Open, 0 of 4", "“Only solids resist heat” Open, 0 of 4"]
}

// A layer has a version only inside a saved type.
data Saved { layer: Layer }
Saved is Json { is_saved = true }

test "each of the first version's materials is read with the k that it showed" {
  shown: List<(Text, F64)> = [
    ("trapped_air", 0.026), ("foam", 0.03), ("mineral_wool", 0.04), ("cardboard", 0.1),
    ("pine", 0.12), ("rubber", 0.16), ("acrylic", 0.19), ("silicone", 0.2),
    ("vinyl", 0.2), ("nylon", 0.25), ("ptfe", 0.25), ("snow", 0.25),
    ("paint", 0.3), ("plaster", 0.5), ("brick", 0.72), ("firebrick", 1.0),
    ("glass", 1.0), ("limescale", 1.2), ("concrete", 1.4), ("granite", 2.8),
    ("stainless", 15.0), ("steel", 45.0), ("cast_iron", 52.0), ("copper", 400.0),
  ]
  for (name, k) in shown {
    text = json.fill(`{"layer": {"material": ?, "mm": 5}}`, name)
    expect json.decode_saved<Saved>(text).layer.k == k
  }
}

// The page wrote this in today's layout, once a first hand had been marked 9 of 9.
const perfect_first_hand: Str = embed "perfect_first_hand.json"

test "a perfect hand that was saved in today's layout still counts toward the finish"
    with test_tabs {
  tab = staged.open_saved(perfect_first_hand)
  expect tab.texts(css(".score")) == ["9 of 9 right"]
  expect tab.texts(css(".needs p"))
    == ["To finish, you need another hand with at least 8 right, straight after this one."]
  tab.click("Deal the next hand")
  file_all(tab, card => card.right_pile())
  tab.click("Mark my sort")
  expect tab.texts(css(".certificate dd")) == ["2", "18 of 18", "0"]
}
