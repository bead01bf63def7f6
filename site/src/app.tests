import test_tabs { BrowserTab, TestColor, css, open_blank_tab, open_tab, wait }

with test_tabs

fn open_world() -> BrowserTab {
  tab = open_blank_tab()
  tab.add_gpu()
  tab.resize(960, 600)
  tab.set_frame_rate(10)
  tab.visit("/")
  tab.set_gpu_drawing(false)
  wait(200ms)
  tab
}

// Drawing is slow in software, so it's only turned on for the frames that a test looks at.
fn look(tab: BrowserTab) {
  tab.set_gpu_drawing(true)
  wait(200ms)
  tab.set_gpu_drawing(false)
}

fn is_ocean(color: TestColor) -> Bool { color.r < 60 and color.g < 100 and color.b > color.g + 30 }
fn is_green(color: TestColor) -> Bool { color.g > color.r + 10 and color.g > color.b + 30 }
fn is_coral(color: TestColor) -> Bool { color.r > 150 and color.r > color.g + 30 and color.b > 70 }
fn is_sand(color: TestColor) -> Bool { color.r > 225 and color.g > 215 and color.b < color.r - 15 }
fn is_shallows(color: TestColor) -> Bool { color.r < 150 and color.g > 185 and color.b > 170 }
fn is_foam(color: TestColor) -> Bool { color.r > 215 and color.b >= color.r }

// The colors at even steps along a line of a canvas's pixels.
fn colors_along(tab: BrowserTab, canvas: Str, from: (F64, F64), to: (F64, F64)) -> List<TestColor> {
  List.filled_by(40, k => {
    share = F64(k) / 39.0
    tab.color_at(css(canvas), from.0 + (to.0 - from.0) * share, from.1 + (to.1 - from.1) * share)
  })
}

test "a green volcano is soon fringed by shallows, sand, coral and surf" {
  tab = open_world()
  wait(5s)
  look(tab)
  colors = colors_along(tab, "#map", (620.0, 270.0), (730.0, 270.0))
    + colors_along(tab, "#map", (620.0, 320.0), (730.0, 320.0))
  expect colors.any(is_green) and colors.any(is_shallows) and colors.any(is_sand)
  expect colors.any(is_coral) and colors.any(is_foam) and colors.any(is_ocean)
}

test "a browser with no GPU is told so" {
  expect open_tab("/").is_visible("This page needs a browser that has WebGPU.")
}
