// The wheel and the pinch. The two dots at the ends of a cut serve as landmarks, since they're
// fixed to the map and don't depend on the island.
import test_tabs { BrowserTab, css, open_tab, wait }
import ./testing/controls { open_world }
import ./testing/gestures { drag_on_map, slide, touch }
import ./testing/pictures { across_map, is_hue, look, map_color, purple_dot, yellow_dot }

with test_tabs

fn open_with_landmarks(yellow: (Int, Int), purple: (Int, Int)) -> BrowserTab {
  tab = open_world()
  tab.click("Pause")
  tab.click("Slice")
  drag_on_map(tab, yellow, purple)
  tab
}

// The places are those that an unzoomed map would have there.
fn has_dots_at(tab: BrowserTab, yellow: (Int, Int), purple: (Int, Int)) -> Bool {
  look(tab)
  map_color(tab, yellow) == yellow_dot and map_color(tab, purple) == purple_dot
}

// Turns the wheel toward the screen by this many notches. A test can only do so in the map's
// middle.
fn roll(tab: BrowserTab, notches: Int) {
  for _ in 0..notches.abs() {
    tab.scroll_by(css("#map"), 0.0, if notches > 0 { -100.0 } else { 100.0 })
  }
}

test "the wheel zooms in, up to five times, and out again" {
  set_time_limit(5m)
  tab = open_with_landmarks((2, 2), (12, 2))
  expect has_dots_at(tab, (2, 2), (12, 2))
  roll(tab, 1)
  expect tab.is_enabled("Zoom in") and tab.is_enabled("Zoom out")

  roll(tab, 20)
  expect has_dots_at(tab, (10, 10), (60, 10)) and tab.is_disabled("Zoom in")
  roll(tab, -20)
  expect has_dots_at(tab, (2, 2), (12, 2))
}

test "the wheel over the map doesn't scroll a narrow page, as it does elsewhere" {
  tab = open_tab("/")
  tab.resize(390, 600)
  tab.scroll_by(css("#map"), 0.0, 100.0)
  expect tab.bounding_box(css("#map")).y == 0.0
  tab.scroll_by(css("#slice"), 0.0, 100.0)
  expect tab.bounding_box(css("#map")).y < 0.0
}

test "a pinch keeps what's under each finger under it, and doesn't move the cut" {
  set_time_limit(5m)
  tab = open_with_landmarks((20, 10), (30, 10))
  touch(tab, 1, (20, 10))
  touch(tab, 2, (30, 10))
  slide(tab, 2, (60, 10))
  expect has_dots_at(tab, (20, 10), (60, 10))
  slide(tab, 1, (40, 10))
  expect has_dots_at(tab, (40, 10), (60, 10))

  tab.finger_up(1)
  slide(tab, 2, (60, 40))
  tab.finger_up(2)
  expect has_dots_at(tab, (40, 10), (60, 10))
}

test "two fingers that land together pour no lava, and only one alone sends a storm" {
  set_time_limit(5m)
  tab = open_world()
  tab.click("Pause")
  touch(tab, 1, (42, 40))
  touch(tab, 2, (46, 40))
  wait(2s)
  tab.finger_up(1)
  wait(2s)
  tab.finger_up(2)

  tab.click("Storm")
  touch(tab, 1, (42, 40))
  touch(tab, 2, (46, 40))
  tab.finger_up(1)
  tab.finger_up(2)
  look(tab)
  line = across_map(tab, (36, 40), (50, 40))
  expect is_hue(map_color(tab, (42, 40)), :ocean) and line.lacks([:foam]) == [:foam]

  // One finger alone does use it.
  touch(tab, 1, (42, 40))
  tab.finger_up(1)
  tab.click("Fast")
  look(tab)
  expect line.lacks([:foam]) == []
}
