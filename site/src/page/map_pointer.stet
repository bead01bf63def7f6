// The mouse and fingers on the map. One pointer uses the tool, and two move the map.
import extra/gestures
import ./hand
import ./navigation { move_map, place_of, size_of }
import ./press

// Two fingers that land this close together are a pinch, and use no tool.
const pinch_time = 150ms

var pointers = gestures.Pointers.new()

// When a finger last landed anywhere on the page, unless one has lifted since.
var landed_at: F64? = none

pub fn is_down() -> Bool { @pointers.count() > 0 }

pub fn land(event: PointerEvent) {
  if event.button != 0 { return }
  @pointers.press(event)
  if @pointers.count() > 1 {
    hand.aim_at(place_of(event))
    press.call_off()
  } else {
    press.start(place_of(event))
    if event.touch { wait_for_pinch() }
  }
}

action wait_for_pinch() {
  restart if running

  press.start_waiting()
  await sleep(pinch_time + 1ms)

  // A busy page may not have heard the second finger yet, but does before its next frame.
  _ = await Window.next_frame()
  press.stop_waiting()
}

pub fn move(event: PointerEvent) {
  hand.aim_at(place_of(event))
  motion = @pointers.move(event) else return
  if hand.tool == :look or motion.pointer_count > 1 {
    move_map(motion, size_of(event))
  } else {
    press.drag()
  }
}

pub fn lift(event: PointerEvent) {
  press.stop_waiting_early()
  is_tap = @pointers.lift(event)
  if is_tap and not (event.touch and press.is_called_off()) { press.tap(place_of(event)) }
  press.end()
}

pub fn cancel(event: PointerEvent) {
  @pointers.cancel(event)
  press.call_off()
}

pub fn leave() { hand.aim_at(none) }

// One finger of a pinch may miss the map. The page calls this for every pointer, after `land`.
pub fn land_anywhere(event: PointerEvent) {
  if not event.touch { return }
  if @landed_at is some(earlier)
      and event.time_stamp - earlier <= F64(pinch_time.ms())
      and press.is_waiting() {
    press.call_off()
  }

  @landed_at = event.time_stamp
}

pub fn lift_anywhere() { @landed_at = none }
