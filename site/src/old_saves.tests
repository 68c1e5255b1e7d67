import test_tabs { css }
import ./assembly { Layer }
import ./certificate { listed, occasion }
import ./pupil { mark_perfectly, titles_in }
import ./session { Session }
import ./sorts { play }
import ./staged { BeforeFinish }

// The first version of the page wrote this, after two hands had been marked.
const first_session: Str = embed "old_saves/first_layout.json"

// The page wrote this before there was a finish, with hand 3 half filed.
const before_finish: Str = embed "old_saves/before_finish.json"

// The page wrote this in today's layout, once a first hand had been marked 9 of 9.
const perfect_first_hand: Str = embed "old_saves/perfect_first_hand.json"

test "a session that the first version saved keeps its numbers and its marks" with test_tabs {
  tab = staged.open_saved(first_session)
  expect tab.texts(css(".score")) == ["4 of 9 right"]
  expect tab.texts(css("[aria-label=\"Granite barn wall\"] .given.part-layers"))
    == ["Granite, 200 mm k = 2.8"]
  tab.click("Deal the next hand")
  tab.reload()
  tab.click("Progress")
  expect tab.texts(css("tbody tr:has(.pips)"))
    == ["2 4 “The thickest layer matters most”", "1 2 “Only solids resist heat”"]
  expect tab.texts(css(".mistake-list li"))
    == ["“The thickest layer matters most” Open, 0 of 4", "“Only solids resist heat” Open, 0 of 4"]
}

// A layer has a version only inside a saved type.
data Saved { layer: Layer }
Saved is Json { is_saved = true }

test "each of the first version's materials is read with the k that it showed" {
  shown: List<(Text, F64)> = [
    ("trapped_air", 0.026), ("foam", 0.03), ("mineral_wool", 0.04), ("cardboard", 0.1),
    ("pine", 0.12), ("rubber", 0.16), ("acrylic", 0.19), ("silicone", 0.2),
    ("vinyl", 0.2), ("nylon", 0.25), ("ptfe", 0.25), ("snow", 0.25),
    ("paint", 0.3), ("plaster", 0.5), ("brick", 0.72), ("firebrick", 1.0),
    ("glass", 1.0), ("limescale", 1.2), ("concrete", 1.4), ("granite", 2.8),
    ("stainless", 15.0), ("steel", 45.0), ("cast_iron", 52.0), ("copper", 400.0),
  ]
  for (name, k) in shown {
    text = json.fill(`{"layer": {"material": ?, "mm": 5}}`, name)
    expect json.decode_saved<Saved>(text).layer.k == k
  }
}

test "an old session opens as it was, and takes two new hands to finish" with test_tabs {
  set_time_limit(2m)
  tab = staged.open_saved(before_finish)
  expect titles_in(tab, ".pile.part-inner") == ["Gas sampling capillary", "Pneumatic pilot line"]
  expect titles_in(tab, ".pile.part-outer") == ["Stove flue", "Workshop with a fan heater"]
  expect titles_in(tab, ".deck") == ["Garden hose"] and tab.is_visible("5 of 9 left to file")
  still_open: List<Text> = ["“Only solids resist heat” Open, 0 of 4"]
  tab.click("Progress")
  expect tab.texts(css(".mistake-list li")) == still_open
  expect tab.texts(css("tbody tr:has(.pips)"))
    == ["2 9 Sorted by resistance", "1 3 “Only solids resist heat”"]
  tab.click("Close")
  mark_perfectly(tab)
  tab.reload()
  expect tab.texts(css(".score")) == ["9 of 9 right"] and listed(tab) == still_open
  expect tab.has_text(css(".needs"), "two hands in a row") and occasion(tab) == []
  expect tab.has_text(css(".needs"), "dealt before there was a finish")
  mark_perfectly(tab)
  expect not tab.has_text(css(".needs"), "dealt before") and occasion(tab) == []
  mark_perfectly(tab)
  expect occasion(tab) == ["5", "39 of 45", "1", "“Only solids resist heat”"]
}

test "an old hand opens what it names, even if it's marked after the change, and does no more" {
  var session = json.decode_saved<Session>(before_finish)
  expect session.standing().ever_named() == [:only_solids]
  play(edit session, card => Mistake.thickest.pick(card))
  expect session.standing().open_mistakes() == [:thickest, :only_solids]
  expect session.standing().status(:only_solids) == :open(0)
  session = json.decode_saved<Session>(json.encode(session))
  expect not session.hand_counts
  expect session.apply(:deal_next(1), copy session)
  expect session.hand_counts and session.standing().open_mistakes() == [:thickest, :only_solids]
}

test "a page from before there was a finish can't read a session, so it can't drop the finish" {
  expect json.decode_saved<BeforeFinish>(before_finish).earlier.size == 2
  expect json.decode_saved<BeforeFinish>(json.encode(Session(1))) fails _
}

test "a perfect hand that was saved in today's layout still counts toward the finish"
    with test_tabs {
  tab = staged.open_saved(perfect_first_hand)
  expect tab.texts(css(".score")) == ["9 of 9 right"]
  expect tab.texts(css(".needs p"))
    == ["To finish, you need another hand with at least 8 right, straight after this one."]
  mark_perfectly(tab)
  expect occasion(tab) == ["2", "18 of 18", "0"]
}
