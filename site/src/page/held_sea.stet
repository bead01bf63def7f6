// A pointer that's held still keeps the sea where it is, as the centuries pass under it.
import ../rules/climate
import ./settings
import ./shown

// One point of the sea's curve.
pub data Point { centuries_ahead: F64 = 0.0, meters: F64 }

// Each has a hold of its own, since two fingers may be on both at once.
pub type Control = chart | slider

var holds: List<Point?> = Control.all.map(_ => none)

// Puts the curve through a point, once.
pub fn pull(point: Point) {
  settings.pull_sea(shown.century_in(point.centuries_ahead), climate.to_level(point.meters))
}

pub fn takes_hold(event: PointerEvent) -> Bool {
  event.button == 0 and not settings.is_looking_back
}

pub fn is_held_by(control: Control) -> Bool { @holds[Int(control)] is not none }

pub fn hold(control: Control, point: Point) { @holds[Int(control)] = point }

// Pulls the sea, and moves the control's hold there if it has one.
pub fn drag(control: Control, point: Point) {
  if is_held_by(control) { hold(control, point) }
  pull(point)
}

pub fn let_go(control: Control) { @holds[Int(control)] = none }

task keep_holding {
  restart on shown.century

  for held in @holds {
    if held is some(point) { pull(point) }
  }
}
