// The column of controls beside the pictures.
import icons { Icon }
import ./budget_view { BudgetView }
import ./help
import ./sea_controls { SeaControls }
import ./settings { Pace }
import ./swell_dial { SwellDial }
import ./timeline { Timeline }

pub view Panel() {
  <aside>
    <h1>"Keeping Up With the Sea"</h1>
    <TimeControls/>
    <Timeline/>
    <SeaControls/>
    <SwellDial/>
    <BudgetView/>
    <footer>
      <button class="small" on.click={settings.replace_island()}>
        <Icon name={icons.mountain}/>"New volcano"
      </button>
      <button class="small" on.click={help.open()}><Icon name={icons.info}/>"About"</button>
    </footer>
  </aside>
}

view TimeControls() {
  <div class="segmented" role="group" aria-label="Time">
    for choice in Pace.all {
      <button
        class="small"
        aria-pressed={settings.pace == choice}
        disabled={not settings.can_time_pass and choice != :paused}
        on.click={settings.set_pace(choice)}
      >
        match choice {
          :paused => <Icon name={icons.pause}/>
          :steady => <Icon name={icons.play}/>
          :fast => <Icon name={icons.fast_forward}/>
        }
        {choice.label}
      </button>
    }
  </div>
}
