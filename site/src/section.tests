import test_tabs { open_tab }
import ./assembly { Layer }
import ./pupil { numbers_at }
import ./round_numbers
import ./samples { lagged_pipe, pane }

test "a slab is centered" { expect slab_edges(pane(8.0, 25.0, 25.0)) == [129.0, 151.0] }

test "lagging is drawn to scale, around a ring of steel that's wide enough to see" {
  expect ring_radii(lagged_pipe(), 50.0).map(it => it.to_fixed(1)) == ["16.6", "19.6", "41.0"]
}

test "wherever the sliders are, a pipe has a bore and rings that can be seen" {
  lengths = round_numbers.between(0.1, 1000.0)
  for bore_mm in lengths {
    for first in lengths {
      for second in lengths {
        layers: List<Layer> = [Layer(:steel, first), Layer(:foam, second)]
        radii = ring_radii(Assembly { ..lagged_pipe(), shape: :pipe(bore_mm), layers }, bore_mm)
        expect radii[0] > 2.5 and radii[1] - radii[0] > 2.5 and radii[2] - radii[1] > 2.5
        expect radii[2] == pipe_radius
      }
    }
  }
}

test "the hotter fluid of every card is the one in the warm color" with test_tabs {
  tab = open_tab("/")
  for _ in 0..9 {
    expect numbers_at(tab, ".deck .hot b")[0] > numbers_at(tab, ".deck .cold b")[0]
    tab.click("File under Solid layers")
  }
}
