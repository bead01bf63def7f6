// A compass and two sliders that set the prevailing swell.
import math { tau }
import ./settings
import ./shown

const compass_points = ["N", "NE", "E", "SE", "S", "SW", "W", "NW"]

fn turn_toward(event: PointerEvent) {
  turns = (event.x - event.width / 2.0).atan2(event.height / 2.0 - event.y) / tau
  settings.set_swell_bearing((turns * 360.0).round().to_int_clamped(-180, 180).floor_mod(360))
}

pub view SwellDial() {
  var is_held = false

  <section class="swell" aria-label="The swell">
    <svg
      id="swell-dial"
      viewBox="-50 -50 100 100"
      role="img"
      aria-label="A compass that shows where the swell comes from"
      aria-disabled={settings.is_looking_back}
      on.pointerdown={
        if event.button != 0 { return }
        @is_held = true
        turn_toward(event)
      }
      on.pointermove={if @is_held { turn_toward(event) }}
      on.pointerup={@is_held = false}
      on.pointercancel={@is_held = false}
    >
      <circle class="face" r="42"/>
      <circle class="atoll" r="7"/>
      <g transform="rotate({shown.choices.swell_bearing})">
        <path
          d="M-22-31q22 9 44 0M-18-23q18 8 36 0M-13-16q13 6 26 0"
          stroke-width={F64(shown.choices.swell_percent) / 45.0}
        />
        <circle class="knob" cy="-42" r="7"/>
      </g>
    </svg>
    <label class="reading">
      <span>"Swell"</span>
      <input
        type="range"
        aria-label="Swell from"
        min="0"
        max="359"
        value={shown.choices.swell_bearing}
        disabled={settings.is_looking_back}
        on.input={settings.set_swell_bearing(value)}
      />
      <span id="swell-from">{compass_points[(shown.choices.swell_bearing + 22) / 45 % 8]}</span>
    </label>
    <label class="reading">
      <span>"Force"</span>
      <input
        type="range"
        aria-label="Force of the swell"
        min="50"
        max="160"
        value={shown.choices.swell_percent}
        disabled={settings.is_looking_back}
        on.input={settings.set_swell_percent(value)}
      />
      <span id="swell-force">"{shown.choices.swell_percent}%"</span>
    </label>
  </section>
}
