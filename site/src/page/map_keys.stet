// The keyboard on the map. Its arrows stand in for the pointer, and Space or Enter for its button.
import shading { Vec2, clamp, vec2 }
import extra/gestures
import ../grid
import ./hand
import ./navigation
import ./press

// An arrow moves the aim by this many cells of an unzoomed map.
const aiming_step = 3

// Whether Space or Enter is down, and the aim hasn't moved since.
var is_tapping = false

table way_of(key: Str) -> Vec2? {
  "ArrowLeft"  => vec2(-1, 0)
  "ArrowRight" => vec2(1, 0)
  "ArrowUp"    => vec2(0, -1)
  "ArrowDown"  => vec2(0, 1)
  else         => none
}

fn is_button(event: KeyEvent) -> Bool { event.key == " " or event.key == "Enter" }

fn aim() -> Vec2 { hand.aim else navigation.viewpoint.center }

pub fn key_down(event: KeyEvent) {
  if event.ctrl or event.alt or event.meta { return }
  if is_button(event) {
    if not event.repeat {
      press.start(aim())
      @is_tapping = true
    }
  } else if hand.tool != :look and way_of(event.key) is some(way) {
    move_aim(way)
  } else {
    navigation.move_map(gestures.key(event, 100.0, 100.0) else return, vec2(100, 100))
    leave()
  }

  event.prevent_default()
}

fn move_aim(way: Vec2) {
  step = way * (aiming_step / navigation.viewpoint.zoom)
  to = (aim() + step).map(axis => clamp(axis, 0, grid.side))
  @is_tapping = false
  hand.aim_at(to)
  navigation.bring_into_view(to)
  press.drag()
}

pub fn key_up(event: KeyEvent) {
  if not is_button(event) { return }
  if @is_tapping { press.tap(aim()) }
  let_go()
}

// The map doesn't hear a key being let go once it has lost the focus, so it calls this then.
pub fn leave() {
  let_go()
  hand.aim_at(none)
}

fn let_go() {
  @is_tapping = false
  press.end()
}
