// Holding the sea where it is, while the ages run.
import test_tabs { BrowserTab, css, wait }
import ./testing/controls { go_on_from, open_world, run_to }
import ./testing/readings { curve, figures }

with test_tabs

fn reading(tab: BrowserTab) -> Int {
  tab.texts(css("#sea-level"))[0].replace(" m", "").to_int() else panic("there's no reading")
}

// The point of the slider at which its thumb is, for a level in meters.
fn on_slider(tab: BrowserTab, level: Int) -> (F64, F64) {
  box = tab.bounding_box("Sea level")
  (8.0 + (box.width - 16.0) * F64(level + 100) / 150.0, box.height / 2.0)
}

fn expect_the_sea_to_stay(tab: BrowserTab, level: Int, time: Duration) {
  for _ in 0..time.ms() / 100 {
    wait(100ms)
    expect reading(tab) == level
  }
}

test "the sea stays at 50 m while the slider's thumb is held there, and then eases back" {
  set_time_limit(20m)
  tab = open_world()
  run_to(tab, 10_000)
  go_on_from(tab, "10,000")
  tab.click("Fast")
  (from, to) = (on_slider(tab, 0), on_slider(tab, 50))
  tab.point_at("Sea level", from.0, from.1)
  tab.pointer_down()
  tab.point_at("Sea level", to.0 + 5.0, to.1)
  expect_the_sea_to_stay(tab, 50, 4s)

  tab.pointer_up()
  wait(10s)
  expect reading(tab) < 5 and tab.value("Sea level") == "{reading(tab)}"
}

// The point of the chart at which the present sea has a level in meters.
fn on_chart(tab: BrowserTab, level: Int) -> (F64, F64) {
  scale = tab.bounding_box(css("#sea-chart")).width / 280.0
  (70.0 * scale, (39.0 - 0.64 * F64(level)) * scale)
}

data Grip { tab: BrowserTab, is_chart: Bool = false, is_finger: Bool = false }

fn Grip.target(self) -> Text {
  if @is_chart { css("#sea-chart") } else { "Sea level" }
}

fn Grip.point_for(self, level: Int) -> (F64, F64) {
  if @is_chart { on_chart(@tab, level) } else { on_slider(@tab, level) }
}

fn Grip.press(self) {
  (x, y) = @point_for(reading(@tab))
  if @is_finger { return @tab.finger_down(@target(), x, y) }
  @tab.point_at(@target(), x, y)
  @tab.pointer_down()
}

fn Grip.drag_to(self, level: Int) {
  (x, y) = @point_for(level)
  if @is_finger { @tab.finger_move(@target(), x, y) } else { @tab.point_at(@target(), x, y) }
}

fn Grip.let_go(self) {
  if @is_finger { @tab.finger_up() } else { @tab.pointer_up() }
}

fn open_on_fast() -> BrowserTab {
  tab = open_world()
  tab.resize(960, 760)
  tab.click("Fast")
  tab
}

// The sea has to be far below 0 m.
fn expect_the_sea_to_ease_back(tab: BrowserTab) {
  before = reading(tab)
  wait(1s)
  expect reading(tab) > before + 2 and tab.value("Sea level") == "{reading(tab)}"
}

test "the present sea stays wherever it's held, by any control and any pointer" {
  set_time_limit(20m)
  tab = open_on_fast()
  grip = Grip { tab, is_chart: each(false, true), is_finger: each(false, true) }
  tab.type("Sea level", "-80")
  expect_the_sea_to_ease_back(tab)

  // It's caught where it is, and then dragged.
  caught_at = reading(tab)
  grip.press()
  expect_the_sea_to_stay(tab, caught_at, 1s)
  for level in [30, -90] {
    grip.drag_to(level)
    expect (reading(tab) - level).abs() <= 1  // A pixel of the slider is about a meter.
    expect_the_sea_to_stay(tab, reading(tab), 1s)
  }

  grip.let_go()
  expect_the_sea_to_ease_back(tab)
}

type Release = elsewhere | interrupted | under_help | looking_back

test "however the slider's thumb is let go, the sea is free again, and its keys don't hold it" {
  set_time_limit(20m)
  tab = open_on_fast()
  for release in Release.all {
    grip = Grip { tab, is_finger: release == :interrupted }
    grip.press()
    grip.drag_to(-90)
    wait(200ms)
    if release == :under_help { tab.press("?") }
    if release == :looking_back { tab.press_in(css("#stop-0"), "enter") }
    if release == :interrupted {
      tab.cancel_touch()
    } else {
      tab.point_at(css(if release == :under_help { "dialog" } else { "#map" }), 30.0, 300.0)
      grip.let_go()
    }

    if release == :under_help { tab.click("Close") }
    if release == :looking_back { tab.click("Latest") }
    expect_the_sea_to_ease_back(tab)
  }

  tab.press_in("Sea level", "home")
  expect reading(tab) == -100
  expect_the_sea_to_ease_back(tab)
}

test "an age to come stays where it's held on the chart, and the present sea is left alone" {
  set_time_limit(20m)
  tab = open_world()
  tab.resize(960, 760)
  for button in ["Pause", "New volcano", "Steady", "Fast"] { tab.click(button) }

  // That's 80,000 years ahead, and -40 m.
  tab.point_at(css("#sea-chart"), 170.0, 64.6)
  tab.pointer_down()
  for _ in 0..40 {
    wait(100ms)
    expect curve(tab).contains(" 170,64.6 ") and reading(tab) == 0
  }

  tab.pointer_up()
  for year in [84_000, 96_000] {
    run_to(tab, year)
    expect figures(tab).year == "Year {year.with_commas()}" and reading(tab) == -40
  }
}

test "one finger can hold an age to come, while another holds the present sea and then lets go" {
  set_time_limit(20m)
  tab = open_on_fast()
  slider = Grip { tab, is_finger: true }
  slider.press()
  slider.drag_to(-90)
  tab.finger_down(css("#sea-chart"), 170.0, 64.6, finger: 2)
  expect reading(tab) < -85
  expect_the_sea_to_stay(tab, reading(tab), 1s)
  expect curve(tab).contains(" 170,64.6 ")

  slider.let_go()
  expect_the_sea_to_ease_back(tab)
  expect curve(tab).contains(" 170,64.6 ")
}
