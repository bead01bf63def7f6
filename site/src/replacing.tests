// New volcano, and when it asks first.
import test_tabs { BrowserTab, css, open_tab, wait }
import ./page/hand { Tool }
import ./page/opening { Late, Opening, Start }
import ./rules/climate { last_century }
import ./testing/controls { asks_to_replace, is_asking, is_work, open_world }
import ./testing/gestures { hold_on_map }
import ./testing/pictures { is_hue, look, map_color }
import ./testing/readings { curve }

with test_tabs, Opening = Late {}

// The year, the mineral, the pace, the forecast and the sea's curve.
fn state(tab: BrowserTab) -> List<Text> {
  tab.texts(css("#year, #taken, aside [aria-pressed=true]")) + [curve(tab)]
}

test "the ages wait for the answer, and go on after Escape, or start again after Replace" {
  set_time_limit(20m)
  tab = open_world()
  tab.click("Fast")
  wait(8400ms)
  tab.click("New volcano")
  expect is_asking(tab) and tab.texts(css("dialog button")) == ["Keep", "Replace"]
  wait(400ms)
  before = state(tab)
  wait(5s)
  expect state(tab) == before and before[0] == "Year 50,400"

  tab.press("escape")
  expect not is_asking(tab) and state(tab) == before
  wait(1s)
  expect tab.texts(css("#year, h2")) == ["Year 56,400", "Barrier reef"]

  expect asks_to_replace(tab)
  expect tab.texts(css("#year, h2")) == ["Year 0", "Volcanic island"]
  wait(1s)
  expect tab.texts(css("#year")) == ["Year 6,000"]
}

test "a stray key or click while New volcano asks changes nothing, and Enter keeps the island" {
  Opening.first = Start { century: 500 }
  tab = open_tab("/")
  tab.type("Sea level", "-30")
  before = state(tab)
  tab.click("New volcano")
  tab.press("f")
  tab.press("enter")
  expect not is_asking(tab) and state(tab) == before

  tab.hover("New volcano")
  for _ in 0..2 {
    tab.pointer_down()
    tab.pointer_up()
  }

  tab.press("p")
  expect is_asking(tab)
  tab.click("Keep")
  expect state(tab) == before
}

test "an untouched island is asked about from year 10,000, even once the ages have ended" {
  set_time_limit(3m)
  (century, asks) = each((99, false), (100, true), (last_century - 1, true), (last_century, true))
  Opening.first = Start { century }
  tab = open_tab("/")
  expect asks_to_replace(tab) == asks
  expect tab.texts(css("#year")) == ["Year 0"]
}

// Which of some places are green, which differs from island to island.
fn coast(tab: BrowserTab) -> List<Bool> {
  look(tab)
  List.filled_by(40, k => is_hue(map_color(tab, (k % 8 * 14 - 49, k / 8 * 22 - 44)), :green))
}

test "each click on New volcano gives a new island at once, while there's nothing to lose" {
  set_time_limit(20m)
  tab = open_world()
  tab.click("Pause")
  var coasts: List<List<Bool>> = [coast(tab)]
  for _ in 0..2 {
    expect not asks_to_replace(tab)
    latest = coast(tab)
    expect not coasts.has(latest)
    coasts.push(latest)
  }
}

test "Keep leaves lava where it was poured" {
  set_time_limit(20m)
  tab = open_world()
  tab.click("Pause")
  hold_on_map(tab, (42, 40), 2s)
  tab.click("New volcano")
  tab.click("Keep")
  wait(4s)
  look(tab)
  expect is_hue(map_color(tab, (42, 40)), :basalt)
  expect asks_to_replace(tab) and not asks_to_replace(tab)
}

test "New volcano asks after any tool that works on the island, however soon, and after no other" {
  set_time_limit(20m)
  tab = open_world()
  tab.click("Pause")
  for tool in Tool.all {
    for afterward in [0ms, 100ms] {
      tab.click(tool.label)
      hold_on_map(tab, (20, 20), 100ms)
      wait(afterward)
      expect asks_to_replace(tab) == is_work(tool)
      wait(200ms)
      expect not asks_to_replace(tab)
      wait(200ms)
    }
  }
}

type Bending = slider | pointer | key

test "New volcano asks after the sea has been bent by hand, even if a forecast was then chosen" {
  set_time_limit(3m)
  tab = open_tab("/")
  for bending in Bending.all {
    match bending {
      :slider => tab.type("Sea level", "-30")
      :pointer => tab.click(css("#sea-chart"))
      :key => tab.press_in(css("#sea-chart"), "up")
    }

    if bending == :key { tab.click("Steady") }
    expect asks_to_replace(tab) and not asks_to_replace(tab)
  }
}

test "a forecast, the swell and the pace are kept for the next island, so New volcano doesn't ask" {
  tab = open_tab("/")
  tab.click("Ice ages")
  tab.click("Fast")
  tab.type("Swell from", "270")
  expect not asks_to_replace(tab)
  expect tab.texts(css("aside [aria-pressed=true], #swell-from")) == ["Fast", "Ice ages", "W"]
}
