import test_tabs { BrowserTab, css, open_tab, wait }
import ./nature/waves { Swell }
import ./testing/controls { open_world }
import ./testing/gestures { click_on_map, drag_on_map, press_on_map }
import ./testing/pictures { across_map, down_slice, is_hue, look, map_color, yellow_dot }
import ./testing/readings { Mineral, lit_buttons, mineral }
import ./testing/twin { open_with_twin }

with test_tabs

test "a green volcano is soon fringed by shallows, sand, coral and surf" {
  set_time_limit(5m)
  tab = open_world()
  tab.click("Fast")
  wait(2s)
  look(tab)

  // Surf hides the coral on about half of the lines out from this coast, and chance says which.
  lines = List.filled_by(13, k => across_map(tab, (35, k - 14), (58, k - 14)))
  expect lines.count(line => line.lacks([:green, :sand, :coral, :foam, :ocean]) == []) >= 3
  expect across_map(tab, (20, 20), (40, 40)).lacks([:green, :shallows, :ocean]) == []
}

test "the slice shows sky, trees, volcano and sea, and follows the cut" {
  set_time_limit(5m)
  tab = open_world()
  look(tab)
  expect down_slice(tab, 0.3).lacks([:sky, :green, :basalt]) == []
  expect tab.is_visible("8.9 km across, with a line every 50,000 years")

  tab.click("Slice")
  drag_on_map(tab, (70, 30), (0, 30))
  look(tab)
  expect tab.is_visible("4.2 km across, with a line every 50,000 years")
  expect down_slice(tab, 0.05).lacks([:sky, :ocean]) == []
  expect down_slice(tab, 0.95).lacks([:sky, :green, :basalt]) == []
  expect map_color(tab, (70, 30)) == yellow_dot
}

test "a drag of 300 m is too short to be a slice, and one of 420 m isn't" {
  tab = open_tab("/")
  tab.resize(960, 640)
  tab.click("Slice")
  drag_on_map(tab, (0, 20), (5, 20))
  expect tab.has_text(css(".span"), "8.9 km across")
  drag_on_map(tab, (0, 20), (7, 20))
  expect tab.has_text(css(".span"), "0.4 km across")
}

test "a browser with no GPU is told so" {
  expect open_tab("/").is_visible("This page needs a browser that has WebGPU.")
}

test "dragging the sea up drowns the coast, and dragging it down lays the seabed bare" {
  set_time_limit(5m)
  tab = open_world()
  tab.click("Pause")
  look(tab)
  expect is_hue(map_color(tab, (36, -8)), :green)

  tab.point_at(css("#sea-chart"), 70.0, 39.0)
  tab.pointer_down()
  tab.point_at(css("#sea-chart"), 60.0, 1.0)
  tab.pointer_up()
  look(tab)
  expect tab.texts(css("#sea-level")) == ["50 m"]
  expect across_map(tab, (30, -8), (40, -8)).lacks([:lagoon]) == []

  tab.type("Sea level", "-100")
  look(tab)
  expect tab.texts(css("#sea-level")) == ["-100 m"]
  expect is_hue(map_color(tab, (52, -8)), :basalt)
}

test "the surf moves to the shore that the swell is turned against" {
  set_time_limit(20m)
  tab = open_world()
  tab.click("Fast")
  wait(2s)
  tab.click("Pause")
  tab.type("Force of the swell", "60")
  tab.type("Swell from", "270")
  wait(1s)
  look(tab)
  expect tab.texts(css("#swell-from, #swell-force")) == ["W", "60%"]
  east_shore = across_map(tab, (47, -8), (56, -8))
  in_the_lee = east_shore.brightness()
  expect east_shore.lacks([:foam]) == [:foam]

  tab.point_at(css("#swell-dial"), 40.0, 0.0)
  tab.pointer_down()
  tab.pointer_up()
  wait(1s)
  look(tab)
  expect tab.texts(css("#swell-from")) == ["E"]
  expect east_shore.brightness() > in_the_lee + 100

  tab.type("Force of the swell", "160")
  wait(1s)
  look(tab)
  expect east_shore.lacks([:foam]) == []
}

test "holding pours glowing lava, which cools to an island that can be dug away" {
  set_time_limit(5m)
  tab = open_world()
  tab.click("Pause")
  press_on_map(tab, (42, 40))
  wait(2s)
  look(tab)
  expect across_map(tab, (38, 40), (46, 40)).lacks([:lava]) == []

  tab.pointer_up()
  wait(4s)
  look(tab)
  expect is_hue(map_color(tab, (42, 40)), :basalt)

  tab.click("Dig")
  expect tab.has_text(css("#hint"), "carve a valley")
  press_on_map(tab, (42, 40))
  wait(2s)
  look(tab)
  expect map_color(tab, (42, 40)).b > 120
}

test "the map can be zoomed, dragged and put back" {
  set_time_limit(5m)
  tab = open_world()
  tab.click("Zoom in")
  look(tab)
  expect is_hue(map_color(tab, (70, -16)), :green)

  tab.click("Look")
  drag_on_map(tab, (60, 10), (0, 10))
  look(tab)
  expect is_hue(map_color(tab, (80, -16)), :ocean) and is_hue(map_color(tab, (-100, -30)), :green)

  tab.click("Show all")
  look(tab)
  expect is_hue(map_color(tab, (-100, -30)), :ocean)
}

test "a storm whirls where it's sent, and blows itself out" {
  set_time_limit(5m)
  tab = open_world()
  tab.click("Fast")
  tab.click("Storm")
  click_on_map(tab, (25, 20))
  look(tab)
  expect across_map(tab, (18, 20), (32, 20)).lacks([:foam]) == []

  wait(2s)
  look(tab)
  expect across_map(tab, (18, 20), (32, 20)).lacks([:foam]) == [:foam]
}

test "a fifth storm takes the place of the first" {
  set_time_limit(10m)
  tab = open_world()
  tab.click("Pause")
  tab.click("Storm")
  places = [(-50, -40), (50, -40), (-50, 40), (50, 40), (0, 0)]
  for place in places { click_on_map(tab, place) }
  tab.click("Fast")
  look(tab)  // It takes half a second.
  expect places.map(place => cloudy_corners(tab, place)) == [0, 4, 4, 4, 4]
}

// How many of four points round a place are under cloud. A cyclone's eye is clear.
fn cloudy_corners(tab: BrowserTab, place: (Int, Int)) -> Int {
  [(4, 4), (4, -4), (-4, 4), (-4, -4)].count(((east, south)) => {
    color = map_color(tab, (place.0 + east, place.1 + south))
    min(color.r, color.b) > 140
  })
}

test "the page tells the year, the island's chapter and a budget that adds up" {
  set_time_limit(5m)
  tab = open_world()
  tab.click("Fast")
  wait(3s)
  tab.click("Pause")
  wait(1s)
  expect tab.texts(css("#year, h2")) == ["Year 18,000", "Fringing reef"]
  Mineral { taken, reef, rubble, sand, deep } = mineral(tab)
  expect taken == reef + rubble + sand + deep and reef > sand > rubble > 0

  tab.click("New volcano")
  tab.click("Replace")
  wait(1s)
  expect tab.texts(css("#year, h2, #taken")) == ["Year 0", "Volcanic island", "0"]
}

test "the page tells of just the world that the viewer's sea and swell would make" {
  set_time_limit(5m)
  (tab, started) = open_with_twin()
  var twin = started
  for _ in 0..3 { twin.live_a_second() }

  tab.type("Sea level", "-40")
  twin.chart.pull(180, 180, -40_000)
  twin.live_a_second()

  tab.type("Swell from", "200")
  twin.world.swell = Swell { from: 200 }
  tab.type("Force of the swell", "140")
  twin.world.swell.strength = 1.4
  twin.live_a_second()

  tab.click("Ice ages")
  twin.chart.follow(300, :ice_ages)
  for _ in 0..3 { twin.live_a_second() }
  twin.pause(tab)
  twin.expect_on(tab)
}

test "the island outlives its GPU, even one that's lost while the tab is hidden" {
  set_time_limit(5m)
  tab = open_world()
  tab.click("Fast")
  wait(500ms)
  tab.click("Pause")
  tab.hide()
  tab.lose_gpu(missing_for: 1s)
  wait(5s)
  tab.show()
  look(tab)
  expect tab.texts(css("#year")) == ["Year 3,000"]
  expect is_hue(map_color(tab, (25, 20)), :green)
}

test "keys choose tools, pause the ages and open the help" {
  tab = open_tab("/")
  tab.press("4")
  tab.press("p")
  expect lit_buttons(tab) == ["Slice", "Pause", "Gentle"]
  tab.press("p")
  tab.click("Ice ages")
  expect lit_buttons(tab) == ["Slice", "Play", "Ice ages"]

  tab.press("?")
  expect tab.is_visible("Things to try")
  tab.click("Close")
  expect not tab.is_visible("Things to try")
}

test "a right click on the sea's chart doesn't move the sea" {
  tab = open_tab("/")
  tab.point_at(css("#sea-chart"), 70.0, 100.0)
  tab.right_click(css("#sea-chart"))
  expect tab.texts(css("#sea-level")) == ["0 m"]
}

test "a right click on any picture or dial changes nothing that the page says" {
  tab = open_tab("/")
  tab.resize(1200, 800)
  target = css(each("#map", "#slice", "#sea-chart", "#swell-dial"))
  before = tab.screen()
  tab.right_click(target)
  expect tab.screen() == before
}

test "steam blows downwind from lava, and clouds drift over the open sea" {
  set_time_limit(5m)
  tab = open_world()
  tab.click("Pause")
  tab.type("Swell from", "90")
  look(tab)
  (upwind, downwind) = (across_map(tab, (20, -8), (30, -8)), across_map(tab, (-26, -8), (-16, -8)))
  (upwind_before, downwind_before) = (upwind.brightness(), downwind.brightness())
  clouded = List
    .filled_by(150, k => (80 + k % 5 * 5, k / 5 * 4 - 60))
    .filter(place => map_color(tab, place).r > 150)

  press_on_map(tab, (0, -8))
  wait(1s)
  look(tab)
  expect downwind.brightness() > downwind_before + 200
  expect upwind.brightness() < upwind_before + 200

  tab.pointer_up()
  wait(10s)
  look(tab)
  expect clouded.any(place => is_hue(map_color(tab, place), :ocean))
}
