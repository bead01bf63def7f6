import test_tabs { BrowserTab, TestColor, css, open_blank_tab, open_tab, wait }

with test_tabs

fn open_world() -> BrowserTab {
  tab = open_blank_tab()
  tab.add_gpu()
  tab.resize(960, 600)
  tab.set_frame_rate(10)
  tab.visit("/")
  tab.set_gpu_drawing(false)
  wait(200ms)
  tab
}

// Drawing is slow in software, so it's only turned on for the frames that a test looks at.
fn look(tab: BrowserTab) {
  tab.set_gpu_drawing(true)
  wait(200ms)
  tab.set_gpu_drawing(false)
}

fn is_ocean(color: TestColor) -> Bool { color.r < 60 and color.g < 100 and color.b > color.g + 30 }

test "a volcano stands in the ocean" {
  tab = open_world()
  look(tab)
  expect is_ocean(tab.color_at(css("#map"), 60.0, 300.0))
  expect not is_ocean(tab.color_at(css("#map"), 480.0, 300.0))
}

test "a browser with no GPU is told so" {
  expect open_tab("/").is_visible("This page needs a browser that has WebGPU.")
}
