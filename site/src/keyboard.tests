// All that a mouse can do on the map and the sea's chart, done by the keys alone.
import test_tabs { BrowserTab, css, open_tab, wait }
import ./page/hand { Tool }
import ./testing/controls { open_world }
import ./testing/pictures { across_map, is_hue, look, map_color, purple_dot }
import ./testing/readings { curve }

with test_tabs

fn tab_to(tab: BrowserTab, target: Str) {
  for _ in 0..40 {
    tab.press("tab")
    if tab.is_focused(target) { return }
  }

  panic("Tab never reached {target}")
}

fn press_times(tab: BrowserTab, key: Str, times: Int) {
  for _ in 0..times { tab.press(key) }
}

test "a slice can be drawn" {
  tab = open_tab("/")
  tab.press("4")
  tab_to(tab, css("#map"))
  tab.key_down("space")
  press_times(tab, "right", 10)
  tab.key_up("space")
  expect tab.has_text(css(".span"), "1.8 km across")
}

// Leaves the map and comes back, and aims this many cells east and south of its middle.
fn aim_at(tab: BrowserTab, place: (Int, Int)) {
  tab.press("tab")
  tab.press("shift+tab")
  press_times(tab, if place.0 > 0 { "right" } else { "left" }, place.0.abs() / 3)
  press_times(tab, if place.1 > 0 { "down" } else { "up" }, place.1.abs() / 3)
}

fn hold_space(tab: BrowserTab, time: Duration) {
  tab.key_down("space")
  wait(time)
  tab.key_up("space")
  look(tab)
}

table key_for(tool: Tool) -> Str {
  :lava  => "1"
  :dig   => "2"
  :storm => "3"
  :slice => "4"
  :look  => "5"
  :sand  => "6"
}

// A tool that's added later has to be given an arm here.
test "every tool can be aimed and used" {
  set_time_limit(20m)
  tab = open_world()
  tab.press("p")
  tab_to(tab, css("#map"))
  for tool in Tool.all {
    tab.press(key_for(tool))
    match tool {
      :lava => {
        aim_at(tab, (42, 39))
        hold_space(tab, 2s)
        expect across_map(tab, (38, 39), (46, 39)).lacks([:lava]) == []
      }
      :dig => {
        expect is_hue(map_color(tab, (30, -9)), :green)
        aim_at(tab, (30, -9))
        hold_space(tab, 2s)
        expect map_color(tab, (30, -9)).b > 120
      }
      :sand => {
        // The deep has no sand until the reef has grown for a while.
        tab.press("f")
        wait(1s)
        tab.press("p")
        aim_at(tab, (51, -9))
        look(tab)
        expect not is_hue(map_color(tab, (50, -9)), :sand)
        hold_space(tab, 2s)
        expect is_hue(map_color(tab, (50, -9)), :sand)
      }
      :storm => {
        line = across_map(tab, (-10, -21), (4, -21))
        expect line.lacks([:foam]) == [:foam]
        aim_at(tab, (-3, -21))
        tab.press("enter")
        tab.press("p")
        tab.press("f")
        look(tab)
        tab.press("p")
        expect line.lacks([:foam]) == []
      }
      :slice => {
        aim_at(tab, (0, 15))
        hold_space(tab, 100ms)
        expect map_color(tab, (74, 15)) == purple_dot
      }
      :look => {
        tab.press("right")
        look(tab)
        expect map_color(tab, (60, 15)) == purple_dot
      }
    }
  }
}

test "the sea of ages to come can be bent" {
  tab = open_tab("/")
  tab.click("Steady")
  tab_to(tab, css("#sea-chart"))
  press_times(tab, "right", 10)
  press_times(tab, "down", 9)
  tab.press("up")
  expect curve(tab).contains(" 70,39.0 ") and curve(tab).contains(" 170,64.6 ")  // 0 m and -40 m
  expect tab.texts(css("#sea-level")) == ["0 m"]
}

test "leaving the map with Space held puts the tool down" {
  tab = open_tab("/")
  tab.press("4")
  tab_to(tab, css("#map"))
  tab.key_down("space")
  press_times(tab, "right", 10)
  tab.press("tab")
  tab.press("shift+tab")
  press_times(tab, "down", 20)
  tab.key_up("space")
  expect tab.has_text(css(".span"), "1.8 km across")
}
