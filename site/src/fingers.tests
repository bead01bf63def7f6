// One finger uses the tool, and a pinch doesn't.
import test_tabs { BrowserTab, wait }
import ./looking { across_map, look, open_world }
import ./replacing { asks_to_replace }
import ./zooming { slide, touch }

with test_tabs

// Spreads two fingers from a place, and lifts them.
pub fn pinch(tab: BrowserTab, place: (Int, Int), between_fingers: Duration) {
  touch(tab, 1, place)
  wait(between_fingers)
  touch(tab, 2, (place.0 + 5, place.1 + 15))
  slide(tab, 2, (place.0 + 10, place.1 + 30))
  wait(300ms)
  tab.finger_up(1)
  tab.finger_up(2)
  wait(300ms)
}

test "a pinch isn't work on the island, but one finger that's held pours lava" {
  set_time_limit(10m)
  tab = open_world()
  tab.click("Pause")
  for tool in ["Lava", "Dig", "Sand"] {
    tab.click(tool)
    pinch(tab, (20, 10), 100ms)
    tab.click("Show all")
  }

  expect not asks_to_replace(tab)

  tab.click("Lava")
  touch(tab, 1, (20, 10))
  wait(1s)
  tab.finger_up(1)
  look(tab)
  expect across_map(tab, (16, 10), (24, 10)).lacks([:lava]) == []
  expect asks_to_replace(tab)
}
