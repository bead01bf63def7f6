// The timeline: looking back, and going on from a stop.
import test_tabs { BrowserTab, css, open_tab, wait }
import ./testing/controls { go_on_from, is_asking, open_world, pause, run_to, stop }
import ./testing/gestures { drag_on_map, hold_on_map }
import ./testing/pictures { down_slice, is_hue, map_color }
import ./testing/readings {
  Figures, chapter_and_counts, curve, figures, lit_buttons, stop_names, timeline_status,
  unavailable_buttons,
}

with test_tabs

const first_stops: List<Figures> = [
  Figures {
    year: "Year 0",
    chapter: "Volcanic island",
    counts: "0 islets · 0 passes",
    sea: "0 m",
    taken: "0",
  },
  Figures {
    year: "Year 10,000",
    chapter: "Fringing reef",
    counts: "6 islets · 0 passes",
    sea: "0 m",
    taken: "208",
  },
  Figures {
    year: "Year 50,000",
    chapter: "Barrier reef",
    counts: "13 islets · 0 passes",
    sea: "-9 m",
    taken: "803",
  },
  Figures {
    year: "Year 100,000",
    chapter: "Barrier reef",
    counts: "14 islets · 3 passes",
    sea: "2 m",
    taken: "1,942",
  },
]

const year_120_000 = Figures {
  year: "Year 120,000",
  chapter: "Barrier reef",
  counts: "14 islets · 3 passes",
  sea: "-1 m",
  taken: "2,517",
}

fn expect_the_first_stops(tab: BrowserTab, count: Int) {
  expect stop_names(tab) == first_stops[..count].map(row => "{row.year} · {row.chapter}")
  for row in first_stops[..count] {
    tab.click("{row.year} · {row.chapter}")
    expect figures(tab) == row
    wait(500ms)
    expect figures(tab) == row and tab.texts(css("#stop-name")) == ["{row.year} · {row.chapter}"]
  }
}

// Tries whatever could change the island, its sea or its pace, by pointer and by key.
fn expect_the_controls_to_do_nothing(tab: BrowserTab) {
  before = (tab.screen(), curve(tab))
  expect unavailable_buttons(tab)
    == ["Lava", "Dig", "Sand", "Storm", "Play", "Fast", "Steady", "Gentle", "Ice ages"]
  expect tab.count(css("aside input:disabled")) == 3
    and tab.count(css("svg[aria-disabled=true]")) == 2
  for target in [
    "Lava", "Dig", "Sand", "Storm", "Pause", "Play", "Fast", "Steady", "Ice ages", "Sea level",
    "Swell from", "Force of the swell", css("#sea-chart"), css("#swell-dial"),
  ] {
    box = tab.bounding_box(target)
    tab.point_at(css("main"), box.x + 10.0, box.y + 5.0)
    tab.pointer_down()
    tab.pointer_up()
  }

  for key in ["1", "2", "3", "6", "p", "f", "up", "right", "down"] {
    tab.press_in(css("#sea-chart"), key)
  }

  tab.press_in(css("#map"), "space")
  hold_on_map(tab, (42, 40), 5s)
  expect (tab.screen(), curve(tab)) == before
}

test "the stops show the island as it was, and it lives on as if nobody had looked" {
  set_time_limit(40m)
  tab = open_world()
  run_to(tab, 120_000)
  pause(tab)
  expect_the_first_stops(tab, 4)
  tab.click("Latest")
  wait(1s)
  expect figures(tab) == year_120_000 and lit_buttons(tab) == ["Look", "Pause", "Gentle"]

  tab.click("Lava")
  tab.click("Fast")
  tab.click(stop("50,000"))
  expect timeline_status(tab) == "Looking back from year 120,000"
  expect lit_buttons(tab) == ["Look", "Pause", "Gentle"]
  expect_the_controls_to_do_nothing(tab)
  expect figures(tab) == first_stops[2]

  tab.click("Slice")
  drag_on_map(tab, (70, 30), (0, 30))
  tab.click("Latest")
  expect figures(tab) == year_120_000 and lit_buttons(tab) == ["Slice", "Fast", "Gentle"]
  expect timeline_status(tab) == "Choose a stop to look back"
    and tab.has_text(css(".span"), "4.2 km across")
  wait(5s)
  tab.click(stop("150,000"))
  expect timeline_status(tab) == "Looking back from year 150,000" and lit_buttons(tab)[0] == "Slice"
  expect figures(tab).counts == "14 islets · 4 passes" and figures(tab).taken == "3,272"
}

test "the stops are the same at another pace and frame rate" {
  set_time_limit(20m)
  tab = open_world()
  tab.set_frame_rate(7)
  wait(19s)
  expect_the_first_stops(tab, 2)
  tab.click("Latest")
  tab.set_frame_rate(13)
  tab.click("Fast")
  wait(7s)
  expect_the_first_stops(tab, 3)
}

// Whether each picture has the lava that's poured in the open sea, where the slice ends.
fn shows_lava(tab: BrowserTab) -> (Bool, Bool) {
  tab.set_gpu_drawing(true)
  wait(200ms)
  tab.set_gpu_drawing(false)
  (not is_hue(map_color(tab, (42, 43)), :ocean), down_slice(tab, 0.99).lacks([:ocean]) != [])
}

test "each stop has its own lava, swell and forecast, and nothing lingers from another" {
  set_time_limit(20m)
  tab = open_world()
  tab.click("Pause")
  hold_on_map(tab, (42, 40), 2500ms)
  tab.click("Slice")
  drag_on_map(tab, (0, 40), (42, 40))
  run_to(tab, 60_000)
  pause(tab)
  tab.type("Swell from", "270")
  tab.click("Ice ages")
  latest = curve(tab)

  tab.click(stop("0"))
  expect shows_lava(tab) == (false, false)
  tab.click(stop("10,000"))
  expect shows_lava(tab) == (true, true)
  tab.click(stop("50,000"))
  expect tab.texts(css("#swell-from")) == ["NE"]
    and lit_buttons(tab) == ["Slice", "Pause", "Gentle"]
  expect curve(tab).contains(" 132,37.8 ")  // Gentle has 1.9 m in year 99,600.
  tab.click("Latest")
  expect tab.texts(css("#swell-from")) == ["W"]
    and lit_buttons(tab) == ["Slice", "Pause", "Ice ages"]
  expect curve(tab) == latest
}

// The highest that the sea has been in the chart's past, in meters.
fn highest_past_sea(tab: BrowserTab) -> F64 {
  tops = curve(tab).split(' ').list()[..35].filter_map(point => (try point.cut(',').1).to_float())
  (39.0 - (tops.min() else panic("the chart has no past"))) / 0.64
}

test "the ages can be tried another way from a stop, and then as they first went" {
  set_time_limit(60m)
  tab = open_world()
  run_to(tab, 120_000)
  tab.click(stop("100,000"))
  for answer in ["escape", "enter"] {
    tab.click("Go on from here")
    expect tab.is_visible("Forget what happened after this?")
    expect tab.texts(css("dialog button")) == ["Keep", "Forget"]
    tab.press(answer)
    wait(500ms)
    expect timeline_status(tab) == "Looking back from year 120,000"
      and figures(tab) == first_stops[3]
  }

  tab.click("Latest")
  pause(tab)
  expect figures(tab) == year_120_000
  tab.click("Play")
  go_on_from(tab, "100,000")
  wait(1s)
  expect figures(tab) == first_stops[3] and lit_buttons(tab) == ["Look", "Pause", "Gentle"]
  expect timeline_status(tab) == "Choose a stop to look back"
  expect tab.texts(css("main :disabled:not(.zoom *)")) == ["Go on from here", "Latest"]

  tab.type("Sea level", "50")
  wait(200ms)
  expect figures(tab).chapter == "Sunken reef"
  run_to(tab, 150_000)
  tab.click(stop("150,000"))
  expect chapter_and_counts(tab) == ["Barrier reef", "6 islets · 3 passes"]
    and figures(tab).taken == "3,065"
  expect highest_past_sea(tab) > 49.0
  tab.click(stop("100,000"))
  expect figures(tab) == first_stops[3] and lit_buttons(tab) == ["Look", "Pause", "Gentle"]

  go_on_from(tab, "100,000")
  expect stop_names(tab).size == 4
  run_to(tab, 150_000)
  tab.click(stop("150,000"))
  expect figures(tab).counts == "14 islets · 4 passes" and figures(tab).taken == "3,272"
  expect highest_past_sea(tab) < 3.0
}

test "New volcano asks about the latest moment's lava, and not once that's been forgotten" {
  set_time_limit(20m)
  tab = open_world()
  tab.click("Slice")
  drag_on_map(tab, (0, 40), (42, 40))
  pause(tab)
  tab.click("Lava")
  hold_on_map(tab, (42, 40), 2500ms)
  tab.type("Sea level", "-10")
  expect shows_lava(tab) == (true, true)
  tab.click(stop("0"))
  tab.click("New volcano")
  tab.click("Keep")
  expect timeline_status(tab).starts_with("Looking back from year")
    and figures(tab) == first_stops[0]

  go_on_from(tab, "0")
  expect shows_lava(tab) == (false, false)
  tab.click("New volcano")
  expect not is_asking(tab)
  expect stop_names(tab) == ["Year 0 · Volcanic island"]
}

test "a storm that was sent just before looking back is kept or forgotten with the rest" {
  set_time_limit(20m)
  tab = open_world()
  tab.click("Pause")
  for is_forgotten in [false, true] {
    tab.click("Storm")
    hold_on_map(tab, (20, 20), 0ms)
    tab.click(stop("0"))
    wait(200ms)
    if is_forgotten { go_on_from(tab, "0") } else { tab.click("Latest") }
    wait(200ms)
    tab.click("New volcano")
    expect is_asking(tab) != is_forgotten
    if not is_forgotten { tab.click("Replace") }
    wait(200ms)
  }
}

test "looking back isn't work, and a new island takes the latest settings, whichever are shown" {
  set_time_limit(3m)
  tab = open_tab("/")
  tab.click("Ice ages")
  tab.click("Fast")
  tab.type("Swell from", "270")
  tab.click(stop("0"))
  expect lit_buttons(tab) + tab.texts(css("#swell-from")) == ["Look", "Pause", "Gentle", "NE"]
  tab.click("New volcano")
  expect lit_buttons(tab) + tab.texts(css("#swell-from")) == ["Look", "Fast", "Ice ages", "W"]
  expect timeline_status(tab) == "Choose a stop to look back"
  tab.click(stop("0"))
  expect lit_buttons(tab) + tab.texts(css("#swell-from")) == ["Look", "Pause", "Ice ages", "W"]
}
