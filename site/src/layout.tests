// What floats over the map has to fit it, and the timeline its panel, whatever the window's size.
import test_tabs { BoundingBox, BrowserTab, css, open_blank_tab, open_tab }
import ./census { Census }
import ./census/chapters { Chapter }
import ./nature/coral { first_cold_century }
import ./page/hand { Tool }
import ./page/opening { Late, Opening, Start }
import ./rules/climate { Century, last_century }
import ./testing/readings { timeline_status }

with test_tabs, Opening = Late {}

test "a phone on its side shows the first tool" {
  tab = open_tab("/")
  tab.resize(800, 380)
  expect tab.bounding_box("Lava").y >= 0.0
}

fn is_inside(part: BoundingBox, whole: BoundingBox) -> Bool {
  whole.x <= part.x
    and part.x + part.width <= whole.x + whole.width
    and whole.y <= part.y
    and part.y + part.height <= whole.y + whole.height
}

// The height and left edge of each part, which change when the page is laid out another way.
type Layout = List<(F64, F64)>

// `lines` are those of the caption that have to show in any window.
fn expect_all_to_fit(tab: BrowserTab, lines: [Text]) -> Layout {
  boxes = tab.bounding_boxes(css("[aria-label=Map] :is(#map, .caption, #hint, button)"))
  (map, parts) = (boxes[0], boxes[1..])
  expect parts.size >= 10  // The caption and nine buttons. The hint may be hidden.
  for k, part in parts {
    expect is_inside(part, map) and not parts[..k].any(other => other.overlaps(part))
  }

  expect tab.texts(css(".caption > :not(.wide-only)")) == lines
  parts.map(part => (part.height.round(), part.x.round()))
}

data Trial { width: Int, height: Int, layout: Layout }

fn try_window(tab: BrowserTab, lines: [Text], width: Int, height: Int) -> Trial {
  tab.resize(width, height)
  Trial { width, height, layout: expect_all_to_fit(tab, lines) }
}

// A layout is tightest in the shortest window that has it, so this closes in on each change.
fn try_between(tab: BrowserTab, lines: [Text], short: Trial, tall: Trial) {
  if short.layout == tall.layout or tall.height - short.height == 1 { return }
  middle = try_window(tab, lines, short.width, (short.height + tall.height) / 2)
  try_between(tab, lines, short, middle)
  try_between(tab, lines, middle, tall)
}

fn expect_to_fit_any_window(lines: [Text]) {
  tab = open_tab("/")
  expect tab.count(css("[aria-label=Map] button")) == 9

  // Only the story may wrap, since the rest have to share the shortest map with the tools.
  expect tab.bounding_boxes(css(".caption > :not(.wide-only)")).all(line => line.height < 30.0)

  tab.press("2")  // Dig has the longest hint.
  widths = [360, 667, 740, 1280]
  for width in widths {
    try_between(tab, lines, try_window(tab, lines, width, 380), try_window(tab, lines, width, 800))
  }

  // This makes the map as short as it can be. Only Sand has a hint then.
  for width in widths {
    tab.resize(width, 780)
    tab.press_in(css("[role=separator]"), "home")
    expect tab.bounding_box(css("#map")).height < 170.0
    for key in ["2", "6"] {
      tab.press(key)
      _ = expect_all_to_fit(tab, lines)
    }
  }
}

test "all six tools and Sand's hint fit the map, and keep apart from the caption and the zoom" {
  set_time_limit(5m)
  tab = open_tab("/")
  tab.click("Sand")

  // Below 348 pixels, any hint meets the zoom. From 417, each name is beside its icon.
  for (width, height) in [(360, 380), (390, 844), (1280, 800), (348, 640), (417, 380), (417, 844)] {
    _ = try_window(tab, ["Year 0", "Volcanic island", "0 islets · 0 passes"], width, height)
    expect tab.texts(css(".tools button")) == ["Lava", "Dig", "Sand", "Storm", "Slice", "Look"]
    expect tab.is_visible("Hold or drag to heap up an islet, or to fill a pass.")
    expect Tool.all.all(tool => not tab.overflows_horizontally(tool.label))
  }
}

const long_counts = "100 islets · 100 passes"
const ending = "The ages have ended."
const colder_seas = "It has drifted into colder seas."

fn with_long_counts(century: Century, chapter: Chapter) -> Start {
  Start { century, census: Census { chapter, islets: 100, passes: 100 } }
}

test "every chapter's caption and the buttons fit the map and keep apart, in any window" {
  set_time_limit(20m)
  chapter = each(Chapter.all)
  Opening.first = with_long_counts(first_cold_century - 1, chapter)
  expect_to_fit_any_window(["Year 799,900", chapter.title, long_counts])
}

test "every caption and the buttons fit the map with the line about colder seas" {
  set_time_limit(20m)
  chapter = each(Chapter.all)
  Opening.first = with_long_counts(last_century - 1, chapter)
  expect_to_fit_any_window(["Year 1,199,900", chapter.title, colder_seas, long_counts])
}

test "every caption and the buttons fit the map with the notice that the ages have ended" {
  set_time_limit(20m)
  chapter = each(Chapter.all)
  Opening.first = with_long_counts(last_century, chapter)
  expect_to_fit_any_window(["Year 1,200,000", chapter.title, ending, colder_seas, long_counts])
}

fn expect_to_look_back_at(tab: BrowserTab, start: Start) {
  (year, title) = ("Year {(start.century * 100).with_commas()}", start.census.chapter.title)
  expect tab.texts(css("#year, h2, #stop-name")) == [year, title, "{year} · {title}"]
  expect tab.name_of(css(".stops [aria-current=true]")) == "{year} · {title}"
  expect not tab.overflows_horizontally(css("#stop-name"))
}

fn expect_the_timeline_to_fit(tab: BrowserTab) {
  expect timeline_status(tab) == "Looking back from year 1,200,000"
  boxes = tab.bounding_boxes(css("#timeline, #timeline :is(p, button)"))
  (whole, parts) = (boxes[0], boxes[1..])
  expect parts.size == 30 and not tab.overflows_horizontally(css("html"))
  for k, part in parts {
    expect is_inside(part, whole) and not parts[..k].any(other => other.overlaps(part))
  }

  for target in [css("aside"), css("#looking-back"), "Go on from here", "Latest", css("#stop-25")] {
    expect not tab.overflows_horizontally(target)
  }

  // They're all large enough for a finger.
  expect tab.bounding_boxes(css("#timeline button")).all(box => min(box.width, box.height) >= 24.0)
}

test "each of 26 stops can be chosen by finger and by keyboard, and the timeline fits" {
  set_time_limit(20m)
  (width, height) = each((360, 380), (390, 844), (1280, 800))
  starts = ([0, 100] + List.filled_by(24, k => (k + 1) * 500)).map(century => Start {
    century,
    census: Census { chapter: Chapter.all[century / 500 % Chapter.all.size] },
  })

  (Opening.first, Opening.later) = (starts[0], starts[1..])
  tab = open_blank_tab()
  tab.add_touch_screen()
  tab.resize(width, height)
  tab.visit("/")
  for index, start in starts {
    tab.tap(css("#stop-{index}"))
    expect_to_look_back_at(tab, start)
  }

  expect_the_timeline_to_fit(tab)
  tab.tap("Latest")
  tab.press_in("Pause", "tab")
  tab.press("enter")
  for start in reverse starts {
    expect_to_look_back_at(tab, start)
    tab.press("left")
  }

  for (key, index) in [("right", 1), ("end", 25), ("home", 0)] {
    tab.press(key)
    expect_to_look_back_at(tab, starts[index])
  }

  tab.press("tab")
  expect tab.is_focused("Go on from here")
}

test "each chapter's stops have a color of their own" {
  set_time_limit(5m)
  Opening.later = Chapter.all.map(chapter => Start { census: Census { chapter } })
  tab = open_tab("/")
  colors =
    List.filled_by(Chapter.all.size + 1, k => tab.attribute(css("#stop-{k}"), "style") else "")
  expect Set.of(colors).size == Chapter.all.size and colors[0] == colors[1]
}

test "the slice has a key and says that its scale is uneven, and its labels keep apart" {
  set_time_limit(5m)
  tab = open_tab("/")
  for (width, height) in [(360, 380), (390, 844), (1280, 800)] {
    tab.resize(width, height)
    expect tab.texts(css(".key li")) == ["Living coral", "Basalt"]
    expect tab.has_text(css(".slice"), "Uneven scale of heights")
    boxes = tab.bounding_boxes(css("#slice, .slice :is(span, .key)"))
    for part in boxes[1..] {
      expect is_inside(part, boxes[0])
      expect boxes[1..].count(other => other.overlaps(part)) == 1
    }
  }
}
