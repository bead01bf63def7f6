// A chart of the sea's level, whose present and future can be dragged.
import ../rules/climate { Century, Forecast, highest_meters, last_century, lowest_meters }
import ./settings
import ./shown

// The chart's own units. The present stays at `now_x`, and the ages slide past it.
const width = 280.0
const height = 110.0
const now_x = 70.0
const centuries_a_unit = 8.0
const margin = 7.0
const units_a_meter = (height - 2.0 * margin) / F64(highest_meters - lowest_meters)

// An arrow key moves the handle this far along the chart, or the sea under it by this much.
const units_a_key = 10.0
const meters_a_key = 5.0

// The curve stops at the present once there are no more ages to come.
live last_x = if shown.has_ended { now_x } else { width }

fn y_of(meters: F64) -> F64 { margin + (F64(highest_meters) - meters) * units_a_meter }
fn meters_at(y: F64) -> F64 { F64(highest_meters) - (y - margin) / units_a_meter }

fn century_at(x: F64) -> Century {
  (F64(shown.century) + (x - now_x) * centuries_a_unit).to_int_clamped(0, last_century)
}

fn level_at(x: F64) -> F64 { F64(shown.choices.sea_levels.levels[century_at(x)]) / 1000.0 }

fn pull(x: F64, meters: F64) { settings.pull_sea(century_at(x), climate.to_level(meters)) }

fn curve() -> Text {
  List
    .filled_by(141, k => F64(k) * width / 140.0)
    .filter(x => x <= @last_x)
    .map(x => "{x},{y_of(level_at(x)).to_fixed(1)}")
    .join(" ")
}

pub view SeaChart() {
  var grip: (F64, F64)? = none
  var held_thumb: Int? = none  // The slider's level, while a pointer is down on it.
  var chosen_x = now_x
  live handle_x = min(@chosen_x, @last_x)
  live today = level_at(now_x).round().to_int_clamped(lowest_meters, highest_meters)
  live points = curve()

  fn hold(event: PointerEvent) {
    (x, meters) = (event.x * width / event.width, meters_at(event.y * height / event.height))
    @grip = (x, meters)
    pull(x, meters)
  }

  fn slide_to(meters: Int) {
    if @held_thumb is not none { @held_thumb = meters }
    pull(now_x, F64(meters))
  }

  fn press(event: KeyEvent) {
    if event.ctrl or event.alt or event.meta or settings.is_looking_back { return }
    match event.key {
      "ArrowLeft" => @chosen_x = max(@handle_x - units_a_key, now_x)
      "ArrowRight" => @chosen_x = min(@handle_x + units_a_key, @last_x)
      "ArrowUp" => pull(@handle_x, level_at(@handle_x) + meters_a_key)
      "ArrowDown" => pull(@handle_x, level_at(@handle_x) - meters_a_key)
      else => return
    }

    event.prevent_default()
  }

  // A pointer that's held still keeps the sea where it is, as the centuries pass under it.
  task keep_holding {
    restart on shown.century

    if @grip is some((x, meters)) { pull(x, meters) }
    if @held_thumb is some(meters) { pull(now_x, F64(meters)) }
  }

  // The slider is disabled while looking back, and then may never hear that it's been let go.
  task drop_thumb {
    run while settings.is_looking_back

    @held_thumb = none
  }

  <section aria-label="The sea">
    <label class="reading">
      <span>"Sea level"</span>
      <input
        type="range"
        aria-label="Sea level"
        min={lowest_meters}
        max={highest_meters}
        value={Int(@today)}
        disabled={settings.is_looking_back}
        on.input={slide_to(value)}
        on.pointerdown={
          if event.button == 0 and not settings.is_looking_back { @held_thumb = @today }
        }
        on.pointerup={@held_thumb = none}
        on.pointercancel={@held_thumb = none}
      />
      <span id="sea-level">"{@today} m"</span>
    </label>
    <svg
      id="sea-chart"
      viewBox="0 0 {width} {height}"
      role="application"
      tabindex="0"
      aria-disabled={settings.is_looking_back}
      aria-label={
        if settings.is_looking_back {
          "Sea level through the ages, as it was then."
        } else if shown.has_ended {
          "Sea level through the ages. The up and down arrows move the present sea."
        } else {
          "Sea level through the ages. The arrow keys choose an age, and move its sea."
        }
      }
      on.keydown={press(event)}
      on.pointerdown={if event.button == 0 and not settings.is_looking_back { hold(event) }}
      on.pointermove={if @grip is not none { hold(event) }}
      on.pointerup={@grip = none}
      on.pointercancel={@grip = none}
    >
      <polygon class="water" points="0,{height} {@points} {@last_x},{height}"/>
      <line x1="0" x2={width} y1={y_of(0.0)} y2={y_of(0.0)}/>
      <polyline points={@points}/>
      <rect class="past" width={now_x} height={height}/>
      <circle cx={now_x} cy={y_of(level_at(now_x))} r="6"/>
      <circle class="handle" cx={@handle_x} cy={y_of(level_at(@handle_x))} r="9"/>
      <text x="6" y="13">"past"</text>
      <text x={now_x + 10.0} y="13">
        if settings.is_looking_back {
          "as it was then"
        } else if shown.has_ended {
          "drag the sea"
        } else {
          "drag the sea, now or in ages to come"
        }
      </text>
    </svg>
    <div class="segmented" role="group" aria-label="Ages to come">
      for choice in Forecast.all {
        <button
          class="small"
          aria-pressed={shown.choices.forecast == choice}
          disabled={not settings.can_time_pass}
          on.click={settings.set_forecast(choice)}
        >
          {choice.label}
        </button>
      }
    </div>
  </section>
}
