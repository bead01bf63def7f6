// Holding the sea where it is, while the ages run.
import test_tabs { BrowserTab, css, wait }
import ./looking { open_world }
import ./timeline { go_on_from, run_to }

with test_tabs

fn reading(tab: BrowserTab) -> Int {
  tab.texts(css("#sea-level"))[0].replace(" m", "").to_int() else panic("there's no reading")
}

// The point of the slider at which its thumb is, for a level in meters.
fn on_slider(tab: BrowserTab, level: Int) -> (F64, F64) {
  box = tab.bounding_box("Sea level")
  (8.0 + (box.width - 16.0) * F64(level + 100) / 150.0, box.height / 2.0)
}

fn expect_the_sea_to_stay(tab: BrowserTab, level: Int, time: Duration) {
  for _ in 0..time.ms() / 100 {
    wait(100ms)
    expect reading(tab) == level
  }
}

test "the sea stays at 50 m while the slider's thumb is held there, and then eases back" {
  set_time_limit(20m)
  tab = open_world()
  run_to(tab, 10_000)
  go_on_from(tab, "10,000")
  tab.click("Fast")
  (from, to) = (on_slider(tab, 0), on_slider(tab, 50))
  tab.point_at("Sea level", from.0, from.1)
  tab.pointer_down()
  tab.point_at("Sea level", to.0 + 5.0, to.1)
  expect_the_sea_to_stay(tab, 50, 4s)

  tab.pointer_up()
  wait(10s)
  expect reading(tab) < 5 and tab.value("Sea level") == "{reading(tab)}"
}
