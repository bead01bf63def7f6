// What floats over the map has to fit it, whatever the window's size.
import test_tabs { BoundingBox, BrowserTab, css, open_tab, role }

with test_tabs

test "a phone on its side shows the first tool" {
  tab = open_tab("/")
  tab.resize(800, 380)
  expect tab.bounding_box("Lava").y >= 0.0
}

fn is_inside(part: BoundingBox, whole: BoundingBox) -> Bool {
  whole.x <= part.x
    and part.x + part.width <= whole.x + whole.width
    and whole.y <= part.y
    and part.y + part.height <= whole.y + whole.height
}

fn expect_all_to_fit(tab: BrowserTab) {
  map = tab.bounding_box(css("#map"))
  parts = tab.bounding_boxes(css("[aria-label=Map] :is(.caption, #hint, button)"))
  expect tab.count(css("[aria-label=Map] button")) == 8 and tab.is_visible(css("#year"))
  for k, part in parts {
    expect is_inside(part, map) and not parts[..k].any(other => other.overlaps(part))
  }
}

test "the caption and the buttons fit the map and keep apart, in any window" {
  set_time_limit(3m)
  tab = open_tab("/")
  for width in [360, 667, 740, 1280] {
    tab.click("Dig")  // It has the longest hint.
    for height in 380..=780 by 40 {
      tab.resize(width, height)
      expect_all_to_fit(tab)
    }

    // This makes the map as short as it can be.
    tab.press_in(css("[role=separator]"), "home")
    expect tab.bounding_box(css("#map")).height < 170.0
    expect_all_to_fit(tab)
    tab.reload()
  }
}
