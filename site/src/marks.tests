// What's drawn over the pictures to explain them.
import test_tabs { wait }
import ./testing/controls { open_world }
import ./testing/gestures { map_pixel }
import ./testing/pictures { is_line_plain, look }

with test_tabs

test "the slice's line is plain over sea, surf, sand, forest and rock" {
  set_time_limit(10m)
  tab = open_world()
  (start, end) = (map_pixel(tab, (-74, 0)), map_pixel(tab, (74, 0)))
  tab.click("Fast")
  wait(2s)
  tab.click("Pause")
  look(tab)
  expect is_line_plain(tab, start, end)
  tab.type("Sea level", "-100")
  look(tab)
  expect is_line_plain(tab, start, end)
}
