// The sea's part of the panel: a slider for its present level, its chart and the forecasts.
import ../rules/climate { Forecast, highest_meters, lowest_meters }
import ./held_sea { Point }
import ./sea_chart { SeaChart }
import ./settings
import ./shown

pub view SeaControls() {
  <section aria-label="The sea">
    <SeaSlider/>
    <SeaChart/>
    <Forecasts/>
  </section>
}

view SeaSlider() {
  live today = shown.meters_in(0.0).round().to_int_clamped(lowest_meters, highest_meters)

  // The slider is disabled while looking back, and then may never hear that it's been let go.
  task drop_thumb {
    run while settings.is_looking_back

    held_sea.let_go(:slider)
  }

  <label class="reading">
    <span>"Sea level"</span>
    <input
      type="range"
      aria-label="Sea level"
      min={lowest_meters}
      max={highest_meters}
      value={Int(@today)}
      disabled={settings.is_looking_back}
      on.input={held_sea.drag(:slider, Point { meters: F64(value) })}
      on.pointerdown={
        if held_sea.takes_hold(event) { held_sea.hold(:slider, Point { meters: F64(@today) }) }
      }
      on.pointerup={held_sea.let_go(:slider)}
      on.pointercancel={held_sea.let_go(:slider)}
    />
    <span id="sea-level">"{@today} m"</span>
  </label>
}

view Forecasts() {
  <div class="segmented" role="group" aria-label="Ages to come">
    for choice in Forecast.all {
      <button
        class="small"
        aria-pressed={shown.choices.forecast == choice}
        disabled={not settings.can_time_pass}
        on.click={settings.set_forecast(choice)}
      >
        {choice.label}
      </button>
    }
  </div>
}
