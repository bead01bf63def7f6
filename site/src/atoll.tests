// What the caption says of the first island as it's dug, heaped, pinched and flooded.
import test_tabs { BrowserTab, css, wait }
import ./testing/controls { go_on_from, open_world, pause, run_to, stop }
import ./testing/gestures { hold_on_map, map_pixel, pinch }
import ./testing/pictures { across_map, look }
import ./testing/readings { chapter_and_counts, figures }

with test_tabs

// Runs to just this year, at a frame rate at which Fast passes one century in each.
fn pause_at(tab: BrowserTab, year: Int) {
  run_to(tab, year - 1000)
  tab.set_frame_rate(60)
  while figures(tab).year != "Year {year.with_commas()}" { wait(10ms) }
  tab.click("Pause")
  tab.set_frame_rate(10)
  wait(500ms)
}

// The page at one of the timeline's stops, paused.
fn open_at_stop(year: Int) -> BrowserTab {
  tab = open_world()
  run_to(tab, year)
  go_on_from(tab, year.with_commas())
  tab
}

test "a pass that's dug through the barrier reef is counted in the caption" {
  set_time_limit(30m)
  tab = open_at_stop(100_000)
  tab.click("Dig")
  (from, to) = (map_pixel(tab, (-59, -26)), map_pixel(tab, (-47, -21)))
  for tenth in 0..10 {
    share = F64(tenth) / 9.0
    tab.point_at(css("#map"), from.0 + (to.0 - from.0) * share, from.1 + (to.1 - from.1) * share)
    if tenth == 0 { tab.pointer_down() }
    wait(100ms)
  }

  tab.pointer_up()
  pause_at(tab, 103_000)
  expect figures(tab).counts.ends_with("· 4 passes")
}

test "a heap on the sunken summit is counted as an islet, and is in no stop once it's forgotten" {
  set_time_limit(80m)
  tab = open_world()
  pause_at(tab, 310_000)
  expect chapter_and_counts(tab) == ["Atoll", "10 islets · 6 passes"]
  tab.click("Sand")
  hold_on_map(tab, (0, 6), 3s)
  wait(500ms)
  expect chapter_and_counts(tab) == ["Atoll", "11 islets · 6 passes"]

  go_on_from(tab, "300,000")
  run_to(tab, 400_000)
  pause(tab)
  for (year, counts, taken) in [
    ("100,000", "14 islets · 3 passes", "1,942"),
    ("350,000", "12 islets · 6 passes", "9,459"),
    ("400,000", "6 islets · 6 passes", "11,047"),
  ] {
    tab.click(stop(year))
    expect figures(tab).counts == counts and figures(tab).taken == taken
  }
}

test "a pinch over the atoll's rim only zooms, and leaves the caption as it was" {
  set_time_limit(80m)
  tab = open_at_stop(350_000)
  tab.click("Lava")
  pinch(tab, (-6, -56), 40ms)
  wait(500ms)
  expect tab.is_enabled("Zoom out") and chapter_and_counts(tab) == ["Atoll", "12 islets · 6 passes"]
  tab.click("Show all")
  look(tab)
  expect across_map(tab, (-12, -56), (0, -56)).lacks([:lava]) == [:lava]
}

test "a flooded atoll is a sunken bank with no passes, and has them again when the sea falls" {
  set_time_limit(80m)
  tab = open_at_stop(350_000)
  tab.type("Sea level", "10")
  wait(100ms)
  expect chapter_and_counts(tab) == ["Sunken bank", "0 islets · 0 passes"]
  tab.type("Sea level", "-10")
  wait(100ms)
  expect figures(tab).chapter == "Atoll" and figures(tab).counts.ends_with("· 6 passes")
}
