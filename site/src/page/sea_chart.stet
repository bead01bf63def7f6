// A chart of the sea's level, whose present and future can be dragged.
import ../rules/climate { highest_meters, lowest_meters }
import ./held_sea { Point }
import ./settings
import ./shown

// The chart's own units. The present stays at `now_x`, and the ages slide past it.
const width = 280.0
const height = 110.0
const now_x = 70.0
const centuries_a_unit = 8.0
const margin = 7.0
const units_a_meter = (height - 2.0 * margin) / F64(highest_meters - lowest_meters)

// An arrow key moves the handle this far along the chart, or the sea under it by this much.
const units_a_key = 10.0
const meters_a_key = 5.0

// The curve stops at the present once there are no more ages to come.
live last_x = if shown.has_ended { now_x } else { width }

fn y_of(meters: F64) -> F64 { margin + (F64(highest_meters) - meters) * units_a_meter }
fn meters_at(y: F64) -> F64 { F64(highest_meters) - (y - margin) / units_a_meter }
fn centuries_to(x: F64) -> F64 { (x - now_x) * centuries_a_unit }
fn level_at(x: F64) -> F64 { shown.meters_in(centuries_to(x)) }

fn curve() -> Text {
  List
    .filled_by(141, k => F64(k) * width / 140.0)
    .filter(x => x <= @last_x)
    .map(x => "{x},{y_of(level_at(x)).to_fixed(1)}")
    .join(" ")
}

fn point_under(event: PointerEvent) -> Point {
  (x, y) = (event.x * width / event.width, event.y * height / event.height)
  Point { centuries_ahead: centuries_to(x), meters: meters_at(y) }
}

fn grab(event: PointerEvent) {
  if not held_sea.takes_hold(event) { return }
  held_sea.hold(:chart, point_under(event))
  held_sea.pull(point_under(event))
}

fn nudge(x: F64, meters: F64) {
  held_sea.pull(Point { centuries_ahead: centuries_to(x), meters: level_at(x) + meters })
}

pub view SeaChart() {
  var chosen_x = now_x
  live handle_x = min(@chosen_x, @last_x)
  live points = curve()

  fn press(event: KeyEvent) {
    if event.ctrl or event.alt or event.meta or settings.is_looking_back { return }
    match event.key {
      "ArrowLeft" => @chosen_x = max(@handle_x - units_a_key, now_x)
      "ArrowRight" => @chosen_x = min(@handle_x + units_a_key, @last_x)
      "ArrowUp" => nudge(@handle_x, meters_a_key)
      "ArrowDown" => nudge(@handle_x, -meters_a_key)
      else => return
    }

    event.prevent_default()
  }

  <svg
    id="sea-chart"
    viewBox="0 0 {width} {height}"
    role="application"
    tabindex="0"
    aria-disabled={settings.is_looking_back}
    aria-label={
      if settings.is_looking_back {
        "Sea level through the ages, as it was then."
      } else if shown.has_ended {
        "Sea level through the ages. The up and down arrows move the present sea."
      } else {
        "Sea level through the ages. The arrow keys choose an age, and move its sea."
      }
    }
    on.keydown={press(event)}
    on.pointerdown={grab(event)}
    on.pointermove={if held_sea.is_held_by(:chart) { held_sea.drag(:chart, point_under(event)) }}
    on.pointerup={held_sea.let_go(:chart)}
    on.pointercancel={held_sea.let_go(:chart)}
  >
    <polygon class="water" points="0,{height} {@points} {@last_x},{height}"/>
    <line x1="0" x2={width} y1={y_of(0.0)} y2={y_of(0.0)}/>
    <polyline points={@points}/>
    <rect class="past" width={now_x} height={height}/>
    <circle cx={now_x} cy={y_of(level_at(now_x))} r="6"/>
    <circle class="handle" cx={@handle_x} cy={y_of(level_at(@handle_x))} r="9"/>
    <text x="6" y="13">"past"</text>
    <text x={now_x + 10.0} y="13">
      if settings.is_looking_back {
        "as it was then"
      } else if shown.has_ended {
        "drag the sea"
      } else {
        "drag the sea, now or in ages to come"
      }
    </text>
  </svg>
}
