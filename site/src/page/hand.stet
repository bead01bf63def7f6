// What the viewer is doing on the map.
import shading { Vec2, vec2 }
import extra/gestures
import ../picture/viewpoint { Viewpoint }
import ../section { Cut }

// A cut has to be at least this many cells long.
const shortest_cut = 6

pub var viewpoint = Viewpoint {}
pub var cut = Cut {}

var pointers = gestures.Pointers.new()

// Where on the map the pointer went down, for as long as it's held.
var pressed_at: Vec2? = none

fn size_of(event: PointerEvent) -> Vec2 {
  vec2(F32(event.width), F32(event.height)).max(vec2(1, 1))
}

fn place_of(event: PointerEvent) -> Vec2 {
  @viewpoint.place_under(vec2(F32(event.x), F32(event.y)), size_of(event))
}

pub fn press(event: PointerEvent) {
  @pointers.press(event)
  @pressed_at = place_of(event)
}

pub fn move(event: PointerEvent) {
  _ = @pointers.move(event) else return
  from = @pressed_at else return
  if (place_of(event) - from).length() >= shortest_cut { @cut = Cut { from, to: place_of(event) } }
}

pub fn lift(event: PointerEvent) {
  if @pointers.lift(event) { @cut = @cut.through(place_of(event)) }
  @pressed_at = none
}

pub fn cancel(event: PointerEvent) {
  @pointers.cancel(event)
  @pressed_at = none
}
