// Moving and zooming the map.
import shading { Vec2, vec2 }
import extra/gestures
import ../picture/viewpoint { Viewpoint }

pub var viewpoint = Viewpoint {}

pub fn size_of(event: PointerEvent) -> Vec2 {
  vec2(F32(event.width), F32(event.height)).max(vec2(1, 1))
}

// The place on the map that's under a pointer.
pub fn place_of(event: PointerEvent) -> Vec2 {
  @viewpoint.place_under(vec2(F32(event.x), F32(event.y)), size_of(event))
}

pub fn scroll(event: PointerEvent) {
  event.prevent_default()
  @viewpoint = after_wheel(@viewpoint, event)
}

fn after_wheel(from: Viewpoint, event: PointerEvent) -> Viewpoint {
  after_motion(from, gestures.wheel(event, always_zooms: true), size_of(event))
}

// A scale of 0 goes back to the whole island.
pub fn zoom_by(scale: F64) {
  if scale == 0.0 {
    @viewpoint = Viewpoint {}
  } else {
    move_map(gestures.Motion { x: 0.5, y: 0.5, scale }, vec2(1, 1))
  }
}

pub fn move_map(motion: gestures.Motion, size: Vec2) {
  @viewpoint = after_motion(@viewpoint, motion, size)
}

fn after_motion(from: Viewpoint, motion: gestures.Motion, size: Vec2) -> Viewpoint {
  (point, shift) = (vec2(F32(motion.x), F32(motion.y)), vec2(F32(motion.dx), F32(motion.dy)))
  from.moved(point, shift, F32(motion.scale), size)
}

pub fn bring_into_view(place: Vec2) { @viewpoint = @viewpoint.showing(place) }
