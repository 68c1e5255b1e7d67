import test_tabs { open_tab }
import ./pupil { numbers_at }
import ./samples { lagged_pipe, pane }

test "a slab is centered" { expect slab_edges(pane(8.0, 25.0, 25.0)) == [129.0, 151.0] }

test "lagging is drawn to scale, around a ring of steel that's wide enough to see" {
  expect ring_radii(lagged_pipe(), 50.0).map(it => it.to_fixed(1)) == ["16.6", "19.6", "41.0"]
}

test "the hotter fluid of every card is the one in the warm color" with test_tabs {
  tab = open_tab("/")
  for _ in 0..9 {
    expect numbers_at(tab, ".deck .hot b")[0] > numbers_at(tab, ".deck .cold b")[0]
    tab.click("File under Solid layers")
  }
}
