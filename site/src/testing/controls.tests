// Helpers that open the page, and work the controls beside the map.
import test_tabs { BrowserTab, css, open_blank_tab, wait }
import ../page/hand { Tool }
import ./readings { figures }

pub fn open_world(has_touch_screen: Bool = false) -> BrowserTab {
  tab = open_blank_tab()
  tab.add_gpu()
  if has_touch_screen { tab.add_touch_screen() }
  tab.resize(960, 640)
  tab.set_frame_rate(10)
  tab.visit("/")
  tab.set_gpu_drawing(false)
  wait(300ms)
  tab
}

// Runs on Fast until the first frame that reaches a year.
pub fn run_to(tab: BrowserTab, year: Int) {
  tab.click("Fast")
  loop {
    now = figures(tab).year.replace("Year ", "").replace(",", "").to_int() else panic("no year")
    if now >= year { return }
    wait(100ms * max((year - now) / 600, 1))
  }
}

pub fn pause(tab: BrowserTab) {
  tab.click("Pause")
  wait(500ms)
}

// The timeline's button for a year, such as "50,000".
pub fn stop(year: Str) -> Text { css(".stops [aria-label^='Year {year} ·']") }

pub fn go_on_from(tab: BrowserTab, year: Str) {
  tab.click(stop(year))
  tab.click("Go on from here")
  tab.click("Forget")
}

pub fn is_asking(tab: BrowserTab) -> Bool { tab.is_visible("Replace this island?") }

// Clicks New volcano, and then Replace if it asks. Returns whether it did.
pub fn asks_to_replace(tab: BrowserTab) -> Bool {
  tab.click("New volcano")
  if not is_asking(tab) { return false }
  tab.click("Replace")
  true
}

// Whether New volcano should ask after a tool. One that's added later has to be given a row here.
pub table is_work(tool: Tool) -> Bool {
  :lava or :dig or :sand or :storm => true
  :slice or :look                  => false
}
