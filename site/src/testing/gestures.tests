// Helpers that use the mouse and fingers on the map.
import test_tabs { BrowserTab, css, wait }

// The pixel of the unzoomed map that's this many cells east and south of its middle.
pub fn map_pixel(tab: BrowserTab, place: (Int, Int)) -> (F64, F64) {
  box = tab.bounding_box(css("#map"))
  scale = min(box.width, box.height) / 140.0
  (box.width / 2.0 + F64(place.0) * scale, box.height / 2.0 + F64(place.1) * scale)
}

pub fn point_on_map(tab: BrowserTab, place: (Int, Int)) {
  (x, y) = map_pixel(tab, place)
  tab.point_at(css("#map"), x, y)
}

// The button stays down until `tab.pointer_up()`.
pub fn press_on_map(tab: BrowserTab, place: (Int, Int)) {
  point_on_map(tab, place)
  tab.pointer_down()
}

pub fn click_on_map(tab: BrowserTab, place: (Int, Int)) {
  press_on_map(tab, place)
  tab.pointer_up()
}

pub fn hold_on_map(tab: BrowserTab, place: (Int, Int), time: Duration) {
  press_on_map(tab, place)
  wait(time)
  tab.pointer_up()
}

pub fn drag_on_map(tab: BrowserTab, from: (Int, Int), to: (Int, Int)) {
  press_on_map(tab, from)
  point_on_map(tab, to)
  tab.pointer_up()
}

pub fn touch(tab: BrowserTab, finger: Int, place: (Int, Int)) {
  (x, y) = map_pixel(tab, place)
  tab.finger_down(css("#map"), x, y, finger: finger)
}

pub fn slide(tab: BrowserTab, finger: Int, place: (Int, Int)) {
  (x, y) = map_pixel(tab, place)
  tab.finger_move(css("#map"), x, y, finger: finger)
}

// Spreads two fingers from a place, and lifts them.
pub fn pinch(tab: BrowserTab, place: (Int, Int), between_fingers: Duration) {
  touch(tab, 1, place)
  wait(between_fingers)
  touch(tab, 2, (place.0 + 5, place.1 + 15))
  slide(tab, 2, (place.0 + 10, place.1 + 30))
  wait(300ms)
  tab.finger_up(1)
  tab.finger_up(2)
  wait(300ms)
}
