// What floats over the map has to fit it, whatever the window's size.
import test_tabs { BrowserTab, css, open_tab }

with test_tabs

test "a phone on its side shows the first tool" {
  tab = open_tab("/")
  tab.resize(800, 380)
  expect tab.bounding_box("Lava").y >= 0.0
}
