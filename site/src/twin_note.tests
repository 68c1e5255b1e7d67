import test_tabs { BrowserTab, css }
import ./assembly { Assembly, Layer }
import ./pupil { file_all, titles_in }
import ./samples {
  card_for, cooled_furnace_door, door, furnace_door, granite_wall, house_wall, pane, tent,
}
import ./sorts { filed_right, placed }
import ./staged

with test_tabs

// Both are filed right.
fn mark_twins(one: Assembly, other: Assembly) -> BrowserTab {
  staged.open_marked(filed_right([card_for(one), card_for(other)]))
}

fn picked_out(tab: BrowserTab) -> List<Text> { tab.texts(css(".givens mark")) }

test "a difference of material is picked out, with its k, and explained" {
  tab = mark_twins(door(:steel), door(:pine))
  expect picked_out(tab) == ["Steel", "k = 45", "Pine", "k = 0.12"]
  expect tab.texts(css(".twin-note p")) == [
    "Twins: cards 1 and 2",
    "Only a material differs",
    "Going from steel (k = 45) to pine (k = 0.12) makes the solid layers resist more: the drop there goes from <1% to 67% of the whole, and the answer moves from the inner surface to the solid layers.",
  ]
}

test "a difference of thickness is picked out, and explained" {
  tab = mark_twins(granite_wall(600.0), granite_wall(100.0))
  expect picked_out(tab) == ["600 mm", "100 mm"]
  expect tab.texts(css(".twin-note p"))[1..] == [
    "Only a thickness differs",
    "Going from 600 mm of granite to 100 mm of granite makes the solid layers resist less: the drop there goes from 60% to 20% of the whole, and the answer moves from the solid layers to the inner surface.",
  ]
}

test "a difference of fluid is picked out, with its h, and explained" {
  tab = mark_twins(furnace_door(), cooled_furnace_door())
  expect picked_out(tab) == ["Still air", "h = 5", "Flowing water", "h = 2000"]
  expect tab.texts(css(".twin-note p"))[1..] == [
    "Only a fluid differs",
    "Going from still air outside (h = 5) to flowing water outside (h = 2000) makes the outer surface resist less: the drop there goes from 91% to 2% of the whole, and the answer moves from the outer surface to the inner surface.",
  ]
}

test "it's the inner fluid, or the second layer, that's picked out if that's what differs" {
  fluids = mark_twins(pane(500.0, 4.0, 25.0), pane(8.0, 4.0, 25.0))
  expect picked_out(fluids) == ["Flowing water", "h = 500", "Moving air", "h = 8"]
  expect fluids.has_text(css(".effect"), "air inside (h = 8) makes the inner surface resist more")
  layers = mark_twins(
    Assembly { ..tent(), layers: [Layer(:steel, 1.0), Layer(:ptfe, 2.0)] },
    Assembly { ..tent(), layers: [Layer(:steel, 1.0), Layer(:ptfe, 80.0)] },
  )
  expect picked_out(layers) == ["2 mm", "80 mm"]
  expect layers.texts(css(".effect mark")) == ["2 mm of PTFE", "80 mm of PTFE"]
}

test "nothing points out twins until they're marked" {
  tab = staged.open_deck([card_for(door(:steel)), card_for(door(:pine))])
  for button in ["File under Inner surface", "File under Inner surface", "Mark my sort"] {
    expect tab.count(css("mark")) == 0 and not tab.screen().lower_ascii().contains("twin")
    tab.click(button)
  }

  expect tab.count(css("mark")) == 6 and tab.screen().lower_ascii().contains("twin")
}

test "twins are shown together, and among the wrong cards if either is wrong" {
  tab = staged.open_marked([
    placed(card_for(granite_wall(100.0), title: "Barn"), :inner),
    placed(card_for(door(:pine), title: "Door"), :layers),
    placed(card_for(tent(), title: "Tent"), :inner),
    placed(card_for(house_wall(), title: "Wall"), :outer),
    placed(card_for(door(:steel), title: "Door"), :layers),
    placed(card_for(granite_wall(600.0), title: "Barn"), :layers),
  ])
  expect titles_in(tab, ".review") == ["Door", "Door", "Wall", "Tent", "Barn", "Barn"]
  expect titles_in(tab, ".twins") == ["Door", "Door", "Barn", "Barn"]
  expect titles_in(tab, ".wrong") == ["Door", "Wall"]
  expect tab.texts(css(".card-number")) == ["1", "2", "3", "4", "5", "6"]
  expect tab.texts(css(".twins .eyebrow")) == ["Twins: cards 1 and 2", "Twins: cards 5 and 6"]
  expect tab.texts(css("[aria-label=\"The correct rule\"] li"))
    == ["in", "solid", "solid", "in", "in", "solid"]
}

test "each marked twin's working has its own name, and its own numbers" {
  tab = mark_twins(door(:steel), door(:pine))
  tab.click("See the working for Sample, with pine (k = 0.12)")
  expect tab.texts(css("dialog tbody tr"))[1].starts_with("Pine 0.04 / 0.12")
  tab.click("Close")
  tab.click("See the working for Sample, with steel (k = 45)")
  expect tab.texts(css("dialog tbody tr"))[1].starts_with("Steel 0.04 / 45")
}
