// All that a mouse can do on the map and the sea's chart, done by the keys alone.
import test_tabs { BrowserTab, css, open_tab }

with test_tabs

fn tab_to(tab: BrowserTab, target: Str) {
  for _ in 0..40 {
    tab.press("tab")
    if tab.is_focused(target) { return }
  }

  panic("Tab never reached {target}")
}

fn press_times(tab: BrowserTab, key: Str, times: Int) {
  for _ in 0..times { tab.press(key) }
}

test "a slice can be drawn" {
  tab = open_tab("/")
  tab.press("4")
  tab_to(tab, css("#map"))
  tab.key_down("space")
  press_times(tab, "right", 10)
  tab.key_up("space")
  expect tab.has_text(css(".span"), "1.8 km across")
}
