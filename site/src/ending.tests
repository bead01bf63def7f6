// The page once the ages have ended.
import test_tabs { BrowserTab, browser_only, css, open_tab, wait }
import ./census { Census }
import ./census/chapters { Chapter }
import ./page/opening { Late, Opening, Start }
import ./rules/climate { last_century }
import ./testing/controls { go_on_from, open_world, run_to, stop }
import ./testing/gestures { hold_on_map, press_on_map }
import ./testing/pictures { down_slice, is_hue, look, map_color }
import ./testing/readings {
  chapter_and_counts, curve, figures, mineral, stop_names, timeline_status, unavailable_buttons,
}

with test_tabs, Opening = Late { first: Start { century: last_century } }

// The buttons that need centuries to pass.
const needing_time: List<Text> = ["Storm", "Play", "Fast", "Steady", "Gentle", "Ice ages"]

fn lit_and_available(tab: BrowserTab) -> List<Text> {
  tab.texts(css("[aria-pressed=true]:enabled"))
}

fn caption_without_counts(tab: BrowserTab) -> List<Text> {
  tab.texts(css(".caption > :not(#counts)"))
}

fn last_caption(title: Str) -> List<Text> {
  ["Year 1,200,000", title, "The ages have ended.", "It has drifted into colder seas."]
}

fn run_to_the_end(time: Duration) -> BrowserTab {
  tab = open_world()
  tab.click("Storm")
  tab.click("Fast")
  wait(time - 300ms)
  expect unavailable_buttons(tab) == [] and not tab.is_visible(css("#ending"))
  wait(1s)
  expect caption_without_counts(tab) == last_caption("Drowned seamount")
  expect unavailable_buttons(tab) == needing_time and lit_and_available(tab) == ["Look", "Pause"]
  tab
}

fn expect_a_lava_island_that_stays_ended(tab: BrowserTab, title: Str) {
  tab.press("1")  // The focus was on Fast when that became unavailable.
  tab.type("Sea level", "-100")
  look(tab)
  expect tab.texts(css("#sea-level")) == ["-100 m"]
  expect is_hue(map_color(tab, (0, -4)), :ocean)

  press_on_map(tab, (0, 0))
  for _ in 0..12 {
    wait(500ms)
    expect caption_without_counts(tab) == last_caption(figures(tab).chapter)
  }

  tab.pointer_up()
  wait(4s)
  look(tab)
  expect caption_without_counts(tab) == last_caption(title)
  expect is_hue(map_color(tab, (0, -4)), :basalt)
  expect down_slice(tab, 0.5).lacks([:ocean]) == [:ocean]
}

fn expect_a_new_volcano_to_run_fast(tab: BrowserTab) {
  for key in ["p", "f", "p"] { tab.press(key) }
  tab.click("Pause")
  tab.click("New volcano")
  tab.click("Replace")
  wait(1s)
  expect tab.texts(css("#year, #ending")) == ["Year 6,000"]
  expect unavailable_buttons(tab) == [] and lit_and_available(tab) == ["Lava", "Fast", "Gentle"]
}

test "the ages end with a notice, which stays through lava and goes with a new volcano" {
  set_time_limit(20m)
  Opening.first = Start { century: last_century - 60 }
  tab = run_to_the_end(1s)
  expect_a_lava_island_that_stays_ended(tab, "Volcanic island")
  expect_a_new_volcano_to_run_fast(tab)
}

test "an ended island's earlier stops have no ending, and the ages run again from them" {
  set_time_limit(20m)
  Opening.first = Start { century: 3500 }
  Opening.later = [Start { century: last_century - 60 }]
  tab = open_world()
  tab.click("Fast")
  wait(1s)
  tab.click(stop("1,200,000"))
  expect caption_without_counts(tab) == last_caption("Drowned seamount")
    and curve(tab).contains(" 70,")
    and not curve(tab).contains(" 72,")
  expect_to_look_back_from_the_end(tab)
  go_on_from(tab, "350,000")
  expect unavailable_buttons(tab) == [] and lit_and_available(tab) == ["Look", "Pause", "Gentle"]
  tab.click("Fast")
  wait(1s)
  expect tab.texts(css("#year, #ending")) == ["Year 356,000"] and stop_names(tab).size == 1
}

fn expect_to_look_back_from_the_end(tab: BrowserTab) {
  tab.click(stop("350,000"))
  expect timeline_status(tab) == "Looking back from year 1,200,000"
  expect tab.texts(css(".caption > :not(h2, .wide-only, #counts)")) == ["Year 350,000"]
  expect curve(tab).contains(" 280,")
  tab.click("Latest")
  expect caption_without_counts(tab) == last_caption("Drowned seamount")
    and unavailable_buttons(tab) == needing_time
  tab.click("New volcano")
  tab.click("Keep")
}

// This takes about a quarter of an hour, so it's left to `stet test --browser`.
test "a whole life has 26 stops, and can go on from one of them" {
  browser_only()
  set_time_limit(160m)
  Opening.first = Start {}
  tab = run_to_the_end(200s)
  expect stop_names(tab).size == 26 and figures(tab).taken == "28,668"
  tab.click(stop("350,000"))
  expect chapter_and_counts(tab) == ["Atoll", "12 islets · 6 passes"]
    and figures(tab).taken == "9,459"
  expect_to_look_back_from_the_end(tab)
  go_on_from(tab, "350,000")
  run_to(tab, 400_000)
  tab.click(stop("400,000"))
  expect figures(tab).counts == "6 islets · 6 passes" and figures(tab).taken == "11,047"
}

// This takes about ten minutes, so it's left to `stet test --browser`.
test "an island that has lived every century ends with a notice, which stays through lava and sand" {
  browser_only()
  set_time_limit(160m)
  Opening.first = Start {}
  tab = run_to_the_end(200s)
  expect tab.texts(css("#taken")) == ["28,668"]
  expect_a_lava_island_that_stays_ended(tab, "Sunken reef")

  // The new cone falls sheer into deep water, so sand needs a bay to be dug for it.
  tab.press("2")
  hold_on_map(tab, (0, 15), 3s)
  wait(500ms)
  before = mineral(tab).sand
  tab.press("6")
  hold_on_map(tab, (0, 15), 1s)
  wait(500ms)
  expect mineral(tab).sand != before
  expect tab.texts(css("#taken, #ending")) == ["The ages have ended.", "28,668"]
  tab.press("1")
  expect_a_new_volcano_to_run_fast(tab)
}

test "whatever the island has become, the last caption tells no story of coral" {
  set_time_limit(3m)
  chapter = each(Chapter.all)
  Opening.first.census = Census { chapter, islets: 1, passes: 2 }
  tab = open_tab("/")
  expect tab.texts(css(".caption > *")) == last_caption(chapter.title) + ["1 islet · 2 passes"]
}

test "no key brings back Storm, Play or Fast, and the other tools can still be chosen" {
  tab = open_tab("/")
  for (key, tool) in [
    ("3", "Lava"), ("p", "Lava"), ("f", "Lava"), ("2", "Dig"), ("6", "Sand"), ("4", "Slice"),
    ("5", "Look"),
  ] {
    tab.press(key)
    expect unavailable_buttons(tab) == needing_time and lit_and_available(tab) == [tool, "Pause"]
  }

  tab.press("?")
  expect tab.texts(css("dialog dt"))
    == ["Pour lava", "Dig", "Heap up sand", "Slice", "Look around", "Show this help"]
}

test "the chart offers no ages to come, but the present sea and the swell can still be set" {
  tab = open_tab("/")
  tab.type("Sea level", "0")
  tab.press_in(css("#sea-chart"), "right")
  tab.press("down")
  expect tab.texts(css("#sea-level, #sea-chart text")) == ["-5 m", "past", "drag the sea"]
  expect curve(tab).ends_with(" 70,42.2")
  expect tab.attribute(css("#sea-chart .handle"), "cx") == "70"

  tab.point_at(css("#sea-chart"), 70.0, 7.0)
  tab.pointer_down()
  tab.pointer_up()
  tab.type("Swell from", "270")
  expect tab.texts(css("#sea-level, #swell-from")) == ["50 m", "W"]

  tab.click("New volcano")
  tab.click("Replace")
  expect tab.has_text(css("#sea-chart"), "ages to come") and curve(tab).contains(" 280,")
}
