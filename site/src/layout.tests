// What floats over the map has to fit it, whatever the window's size.
import test_tabs { BoundingBox, BrowserTab, css, open_tab, role }
import ./census { Census, Chapter }
import ./nature/coral { first_cold_century }
import ./page/opening { Late, Opening, Start }
import ./rules/climate { Century, last_century }

with test_tabs, Opening = Late {}

test "a phone on its side shows the first tool" {
  tab = open_tab("/")
  tab.resize(800, 380)
  expect tab.bounding_box("Lava").y >= 0.0
}

fn is_inside(part: BoundingBox, whole: BoundingBox) -> Bool {
  whole.x <= part.x
    and part.x + part.width <= whole.x + whole.width
    and whole.y <= part.y
    and part.y + part.height <= whole.y + whole.height
}

// The height and left edge of each part, which change when the page is laid out another way.
type Layout = List<(F64, F64)>

// `lines` are those of the caption that have to show in any window.
fn expect_all_to_fit(tab: BrowserTab, lines: [Text]) -> Layout {
  boxes = tab.bounding_boxes(css("[aria-label=Map] :is(#map, .caption, #hint, button)"))
  (map, parts) = (boxes[0], boxes[1..])
  expect parts.size >= 9  // The caption and eight buttons. The hint may be hidden.
  for k, part in parts {
    expect is_inside(part, map) and not parts[..k].any(other => other.overlaps(part))
  }

  expect tab.texts(css(".caption > :not(.wide-only)")) == lines
  parts.map(part => (part.height.round(), part.x.round()))
}

data Trial { width: Int, height: Int, layout: Layout }

fn try_window(tab: BrowserTab, lines: [Text], width: Int, height: Int) -> Trial {
  tab.resize(width, height)
  Trial { width, height, layout: expect_all_to_fit(tab, lines) }
}

// A layout is tightest in the shortest window that has it, so this closes in on each change.
fn try_between(tab: BrowserTab, lines: [Text], short: Trial, tall: Trial) {
  if short.layout == tall.layout or tall.height - short.height == 1 { return }
  middle = try_window(tab, lines, short.width, (short.height + tall.height) / 2)
  try_between(tab, lines, short, middle)
  try_between(tab, lines, middle, tall)
}

fn expect_to_fit_any_window(lines: [Text]) {
  tab = open_tab("/")
  expect tab.count(css("[aria-label=Map] button")) == 8

  // Only the story may wrap, since the rest have to share the shortest map with the tools.
  expect tab.bounding_boxes(css(".caption > :not(.wide-only)")).all(line => line.height < 30.0)

  tab.press("2")  // Dig has the longest hint.
  widths = [360, 667, 740, 1280]
  for width in widths {
    try_between(tab, lines, try_window(tab, lines, width, 380), try_window(tab, lines, width, 800))
  }

  // This makes the map as short as it can be.
  for width in widths {
    tab.resize(width, 780)
    tab.press_in(css("[role=separator]"), "home")
    expect tab.bounding_box(css("#map")).height < 170.0
    _ = expect_all_to_fit(tab, lines)
  }
}

const long_counts = "100 islets · 100 passes"
const ending = "The ages have ended."
const colder_seas = "It has drifted into colder seas."

fn with_long_counts(century: Century, chapter: Chapter) -> Start {
  Start { century, tally: Census { chapter, islets: 100, passes: 100 } }
}

test "every chapter's caption and the buttons fit the map and keep apart, in any window" {
  set_time_limit(20m)
  chapter = each(Chapter.all)
  Opening.first = with_long_counts(first_cold_century - 1, chapter)
  expect_to_fit_any_window(["Year 799,900", chapter.title, long_counts])
}

test "they also fit with the line about colder seas" {
  set_time_limit(20m)
  chapter = each(Chapter.all)
  Opening.first = with_long_counts(last_century - 1, chapter)
  expect_to_fit_any_window(["Year 1,199,900", chapter.title, colder_seas, long_counts])
}

test "and with the notice that the ages have ended" {
  set_time_limit(20m)
  chapter = each(Chapter.all)
  Opening.first = with_long_counts(last_century, chapter)
  expect_to_fit_any_window(["Year 1,200,000", chapter.title, ending, colder_seas, long_counts])
}
