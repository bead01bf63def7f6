// One finger uses the tool, and a pinch doesn't.
import test_tabs { BrowserTab, css, wait }
import ./page/hand { Tool }
import ./testing/controls { asks_to_replace, go_on_from, is_work, open_world, pause, run_to }
import ./testing/gestures { pinch, point_on_map, slide, touch }
import ./testing/pictures { across_map, look }
import ./testing/readings { Mineral, figures, mineral }

with test_tabs

test "a pinch isn't work on the island, but one finger that's held pours lava" {
  set_time_limit(10m)
  tab = open_world()
  tab.click("Pause")
  for tool in ["Lava", "Dig", "Sand"] {
    tab.click(tool)
    pinch(tab, (20, 10), 100ms)
    tab.click("Show all")
  }

  expect not asks_to_replace(tab)

  tab.click("Lava")
  touch(tab, 1, (20, 10))
  wait(1s)
  tab.finger_up(1)
  look(tab)
  expect across_map(tab, (16, 10), (24, 10)).lacks([:lava]) == []
  expect asks_to_replace(tab)
}

// What the first finger does before the second lands, and whether either misses the map.
type Landing = still | sliding | first_misses | second_misses

fn land_two_fingers(tab: BrowserTab, landing: Landing, between_fingers: Duration) {
  if landing == :first_misses { miss_the_map(tab, 1) } else { touch(tab, 1, (20, 10)) }
  if landing == :sliding { slide(tab, 1, (0, 10)) }
  wait(between_fingers)
  if landing == :second_misses { miss_the_map(tab, 2) } else { touch(tab, 2, (30, 30)) }
}

fn miss_the_map(tab: BrowserTab, finger: Int) {
  tab.finger_down(css("#slice"), 300.0, 40.0, finger: finger)
}

test "whatever the tool, two fingers that land within 150 ms change nothing but the view" {
  set_time_limit(20m)
  tab = open_world()
  pause(tab)
  for tool in Tool.all {
    tab.click(tool.label)
    before = tab.screen()
    for landing in Landing.all {
      for between_fingers in [0ms, 40ms, 150ms] {
        land_two_fingers(tab, landing, between_fingers)
        for finger in if between_fingers == 40ms { [1, 2] } else { [2, 1] } {
          wait(300ms)
          tab.finger_up(finger)
        }

        if tab.is_enabled("Show all") { tab.click("Show all") }
        expect tab.screen() == before
      }
    }

    expect not asks_to_replace(tab)
    wait(500ms)
  }
}

test "one finger uses any tool, however soon it's lifted" {
  set_time_limit(20m)
  tab = open_world()
  tab.click("Pause")
  for tool in Tool.all {
    tab.click(tool.label)
    for (held, afterward) in [(0ms, 0ms), (100ms, 100ms), (300ms, 0ms)] {
      touch(tab, 1, (20, 10))
      wait(held)
      tab.finger_up(1)
      wait(afterward)
      expect asks_to_replace(tab) == is_work(tool)
      wait(200ms)
    }

    expect not asks_to_replace(tab)
    wait(200ms)
  }
}

test "a finger's slice is drawn when it lifts or has waited, even while looking back" {
  set_time_limit(10m)
  tab = open_world()
  tab.click("Slice")
  tab.click("Year 0 · Volcanic island")
  touch(tab, 1, (70, 30))
  slide(tab, 1, (0, 30))
  tab.finger_up(1)
  expect tab.has_text(css(".span"), "4.2 km across")

  touch(tab, 1, (30, 30))
  slide(tab, 1, (0, 30))
  wait(300ms)
  expect tab.has_text(css(".span"), "1.8 km across")
}

test "a finger digs as much as the mouse does along the same way, in a flick or a drag" {
  set_time_limit(10m)
  tab = open_world()
  run_to(tab, 10_000)
  for steps in [1, 2, 6] {
    way = List.filled_by(steps, k => (-54, k * 4 - 12))
    var dug = List<Mineral>()
    for is_finger in [false, true] {
      go_on_from(tab, "10,000")
      wait(600ms)
      tab.click("Dig")
      untouched = mineral(tab)
      point_on_map(tab, way[0])
      if is_finger { touch(tab, 1, way[0]) } else { tab.pointer_down() }
      for place in way {
        if is_finger { slide(tab, 1, place) } else { point_on_map(tab, place) }
        wait(100ms)
      }

      if is_finger { tab.finger_up(1) } else { tab.pointer_up() }
      wait(600ms)
      expect mineral(tab) != untouched
      dug.push(mineral(tab))
    }

    expect dug[1] == dug[0]
  }
}

test "a second finger that lands later puts the tool down, and what's been dug stays dug" {
  set_time_limit(10m)
  tab = open_world()
  run_to(tab, 10_000)
  go_on_from(tab, "10,000")
  wait(500ms)
  expect mineral(tab).deep == 13
  tab.click("Dig")
  touch(tab, 1, (-54, -12))
  wait(1s)
  touch(tab, 2, (-20, 20))
  wait(1s)
  dug = (figures(tab), mineral(tab))
  expect mineral(tab).deep > 13 and mineral(tab).taken == 208

  slide(tab, 1, (-54, 0))
  wait(2s)
  expect (figures(tab), mineral(tab)) == dug
  tab.finger_up(2)
  slide(tab, 1, (-54, 12))
  wait(2s)
  expect (figures(tab), mineral(tab)) == dug
}

test "a touch that the browser cancels is only work once it has outlasted the wait for a pinch" {
  set_time_limit(10m)
  tab = open_world()
  pause(tab)
  for (held, asks) in [(100ms, false), (1s, true)] {
    touch(tab, 1, (20, 10))
    wait(held)
    tab.cancel_touch()
    wait(500ms)
    expect asks_to_replace(tab) == asks
    wait(200ms)
  }
}
