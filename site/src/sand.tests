// The Sand tool, on the page.
import test_tabs { BrowserTab, TestColor, css, wait }
import ./testing/controls { go_on_from, is_asking, open_world, pause, run_to, stop }
import ./testing/gestures { hold_on_map, point_on_map, press_on_map, touch }
import ./testing/pictures { Hue, is_hue, look, map_color }
import ./testing/readings { Mineral, chapter_and_counts, figures, mineral }

with test_tabs

// Halfway between the volcano's north shore and the north rim, at year 120,000.
const mid_lagoon = (0, -36)

// Behind the western reef, at year 9,000.
const shallows = (-51, -6)

fn paused_at(year: Int) -> BrowserTab {
  tab = open_world()
  run_to(tab, year)
  pause(tab)
  tab
}

// Looks with the tool's ring out of the way.
fn look_past_the_ring(tab: BrowserTab) {
  tab.hover("About")
  look(tab)
}

// The colors at eight points that are about this many cells from a place.
fn colors_around(tab: BrowserTab, place: (Int, Int), reach: Int) -> List<TestColor> {
  slant = reach * 3 / 4
  [(reach, 0), (slant, slant), (0, reach), (-slant, slant)].flat_map(
    ((east, south)) => [1, -1].map(
      side => map_color(tab, (place.0 + east * side, place.1 + south * side))
    )
  )
}

fn count_of(colors: [TestColor], hue: Hue) -> Int { colors.count(color => is_hue(color, hue)) }

// Whether a place has bare sand round it, out to a shore that's between 180 and 300 m away. The
// shore's southeast side is in shade.
fn shows_islet(tab: BrowserTab, place: (Int, Int)) -> Bool {
  look_past_the_ring(tab)
  count_of(colors_around(tab, place, 2), :sand) == 8
    and colors_around(tab, place, 3).all(color => color.r > color.b > 150)
    and colors_around(tab, place, 5).all(color => color.r < 100)
}

// Whether the slice has sand at each of some depths, this many cells east of its middle. They're in
// fifths of the way from the label for 0 m to the one for -60 m.
fn sand_in_slice(tab: BrowserTab, fifths: [Int], east: Int = 0) -> List<Bool> {
  box = tab.bounding_box(css("#slice"))
  levels = ["0 m", "-60 m"].map(name => {
    index = tab.texts(css(".height")).find(name) else panic("the slice has no label for {name}")
    label = tab.bounding_boxes(css(".height"))[index]
    label.y + label.height / 2.0 - box.y
  })

  fifths.map(fifth => {
    y = levels[0] + (levels[1] - levels[0]) * F64(fifth) / 5.0
    is_hue(tab.color_at(css("#slice"), box.width * F64(east + 74) / 148.0, y), :sand)
  })
}

fn expect_to_raise_an_islet(tab: BrowserTab) {
  before = Mineral { taken: 2517, reef: 920, rubble: 218, sand: 1270, deep: 109 }
  expect figures(tab).counts == "14 islets · 3 passes" and mineral(tab) == before
  tab.click("Sand")
  hold_on_map(tab, mid_lagoon, 3s)
  expect shows_islet(tab, mid_lagoon) and figures(tab).counts == "15 islets · 3 passes"

  // It's some 38 m of sand over 187,000 square meters.
  expect mineral(tab) == Mineral { ..before, sand: 1277, deep: 102 }
  hold_on_map(tab, mid_lagoon, 5s)
  expect mineral(tab) == Mineral { ..before, sand: 1277, deep: 102 }

  tab.click("Slice")
  hold_on_map(tab, mid_lagoon, 0ms)
  look(tab)
  expect sand_in_slice(tab, [-1, 0, 1, 2, 3]) == [false, true, true, true, true]
}

fn expect_no_heap_in_the_past(tab: BrowserTab) {
  tab.click("Sand")
  tab.click(stop("100,000"))
  tab.press("6")
  expect tab.texts(css(".tools [aria-pressed=true]")) == ["Look"] and tab.is_disabled("Sand")
  look(tab)
  expect figures(tab).counts == "14 islets · 3 passes"
    and sand_in_slice(tab, [0, 1]) == [false, false]
  expect count_of(colors_around(tab, mid_lagoon, 3), :sand) == 0

  tab.click("Latest")
  look(tab)
  expect figures(tab).counts == "15 islets · 3 passes"
    and sand_in_slice(tab, [0, 1]) == [true, true]
}

test "a heap in the lagoon is an islet, which wears down to a bank, and can be forgotten" {
  set_time_limit(40m)
  tab = paused_at(120_000)
  expect_to_raise_an_islet(tab)
  expect_no_heap_in_the_past(tab)

  run_to(tab, 125_000)
  pause(tab)
  look(tab)
  expect sand_in_slice(tab, [0, 1, 2]) == [false, false, true]
  expect [-12, 8].all(east => sand_in_slice(tab, [2], east) == [false])

  go_on_from(tab, "100,000")
  run_to(tab, 150_000)
  tab.click(stop("150,000"))
  expect figures(tab).counts == "14 islets · 4 passes" and figures(tab).taken == "3,272"
}

test "Sand does nothing to the summit or the open sea, and dragged across a pass it closes it" {
  set_time_limit(40m)
  tab = paused_at(120_000)
  tab.click("Sand")
  before = tab.screen()
  for (place, hue) in [((0, 4), Hue.green), ((66, 30), :ocean)] {
    hold_on_map(tab, place, 3s)
    look_past_the_ring(tab)
    expect tab.screen() == before and is_hue(map_color(tab, place), hue)
  }

  crossing = List.filled_by(13, k => (-53, -3 - k))
  expect figures(tab).counts == "14 islets · 3 passes"
  expect crossing.count(place => is_hue(map_color(tab, place), :sand)) < 4
  press_on_map(tab, crossing[0])
  for place in crossing {
    point_on_map(tab, place)
    wait(200ms)
  }

  tab.pointer_up()
  look_past_the_ring(tab)
  expect crossing.all(place => is_hue(map_color(tab, place), :sand))
  expect figures(tab).counts == "13 islets · 2 passes"
}

test "the keyboard alone can raise an islet in the middle of an atoll, which the sea can cover" {
  set_time_limit(60m)
  tab = open_world()
  run_to(tab, 350_000)
  go_on_from(tab, "350,000")
  expect figures(tab).counts == "12 islets · 6 passes"
  tab.press("6")
  while not tab.is_focused(css("#map")) { tab.press("shift+tab") }
  tab.key_down("space")
  wait(3s)
  tab.key_up("space")
  look(tab)
  expect chapter_and_counts(tab) == ["Atoll", "13 islets · 6 passes"]
  expect sand_in_slice(tab, [0, 1]) == [true, true]
  expect count_of(colors_around(tab, (0, 0), 2), :sand) >= 6  // The slice's line covers two.

  tab.type("Sea level", "10")
  look(tab)
  expect sand_in_slice(tab, [0, 2]) == [false, true]
  expect count_of(colors_around(tab, (0, 0), 2), :sand) == 0
}

test "a moment's sand behind a young reef makes New volcano ask" {
  set_time_limit(10m)
  tab = paused_at(9000)
  before = mineral(tab)
  tab.click("Sand")
  hold_on_map(tab, shallows, 200ms)
  wait(500ms)
  expect figures(tab).year == "Year 9,000" and mineral(tab).sand > before.sand
  tab.click("New volcano")
  expect is_asking(tab)
}

test "a finger heaps sand too, and the ring shows its reach" {
  set_time_limit(10m)
  tab = open_world(has_touch_screen: true)
  run_to(tab, 9000)
  pause(tab)
  tab.tap("Sand")
  look(tab)
  expect count_of(colors_around(tab, shallows, 2), :sand) <= 1  // The beach is close by.
  touch(tab, 1, shallows)
  wait(1s)
  tab.finger_up()
  look(tab)
  expect count_of(colors_around(tab, shallows, 2), :sand) == 8

  point_on_map(tab, (66, 30))
  look(tab)
  expect List.filled_by(7, k => map_color(tab, (66 + k, 30)).r > 150)
    == [false, false, false, false, true, false, false]
}

test "while the deep is empty, Sand heaps nothing, and its hint says why as long as it's held" {
  set_time_limit(10m)
  tab = open_world()
  pause(tab)
  tab.click("New volcano")
  tab.click("Sand")
  hint = tab.texts(css("#hint"))
  press_on_map(tab, (0, 0))
  wait(1s)
  expect tab.texts(css("#hint")) == ["The deep has no sand to bring up just now."]
  expect mineral(tab) == Mineral { taken: 0, reef: 0, rubble: 0, sand: 0, deep: 0 }
  tab.pointer_up()
  wait(200ms)
  expect tab.texts(css("#hint")) == hint

  // It takes no more room than the hint, even on the smallest map.
  for (width, height) in [(360, 380), (390, 844)] {
    tab.resize(width, height)
    room = tab.bounding_box(css("#hint"))
    tab.focus(css("#map"))
    tab.key_down("space")
    wait(200ms)
    expect tab.texts(css("#hint")) != hint and tab.bounding_box(css("#hint")) == room
    tab.key_up("space")
    wait(200ms)
  }
}

test "a young reef's sand runs out, with every figure still adding up" {
  set_time_limit(10m)
  tab = paused_at(4200)
  before = mineral(tab)
  tab.click("Sand")
  press_on_map(tab, shallows)
  for south in [-12, -6, 0] {
    point_on_map(tab, (-55, south))
    wait(1s)
  }

  expect before.deep > 0
  expect mineral(tab) == Mineral { ..before, sand: before.sand + before.deep, deep: 0 }
  expect tab.has_text(css("#hint"), "The deep has no sand")
}
