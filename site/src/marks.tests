// What's drawn over the pictures to explain them.
import test_tabs { BrowserTab, css, wait }
import ./looking { look, map_pixel, open_world }

with test_tabs

// Whether each dash's length of a level cut, between the dots at these points, has both a dark part
// and a pale one.
pub fn is_line_plain(tab: BrowserTab, start: (F64, F64), end: (F64, F64)) -> Bool {
  (from, to, y) = (start.0 + 9.0, end.0 - 9.0, start.1)
  greens = List.filled_by(
    (to - from).to_int_clamped(1, 1000),
    k => tab.color_at(css("#map"), from + F64(k), y).g,
  )
  every k in 12..greens.size {
    greens[k - 12..k].any(green => green < 60) and greens[k - 12..k].any(green => green > 200)
  }
}

test "the slice's line is plain over sea, surf, sand, forest and rock" {
  set_time_limit(10m)
  tab = open_world()
  (start, end) = (map_pixel(tab, (-74, 0)), map_pixel(tab, (74, 0)))
  tab.click("Fast")
  wait(2s)
  tab.click("Pause")
  look(tab)
  expect is_line_plain(tab, start, end)
  tab.type("Sea level", "-100")
  look(tab)
  expect is_line_plain(tab, start, end)
}
