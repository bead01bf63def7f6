// The stops of the island's life, and the two ways on from the one that's shown.
import widgets/list_keys
import ../census/chapters { Chapter }
import ../history { Stop }
import ../rules/climate { year_text }
import ./settings
import ./shown

table color_of(chapter: Chapter) -> Literal {
  :volcano      => "#d9795b"
  :fringing     => "#8fc35a"
  :barrier      => "#f29cb0"
  :almost_atoll => "#f2c14e"
  :atoll        => "#5fe0dc"
  :stranded     => "#f6efd8"
  :sunken_reef  => "#b59cf0"
  :sunken_bank  => "#5d9cf0"
  :drowned      => "#8793a8"
}

fn name_of(stop: Stop) -> Text {
  "Year {year_text(stop.world.century())} · {stop.census.chapter.title}"
}

fn press(event: KeyEvent, from: Size) {
  if event.ctrl or event.alt or event.meta { return }
  move = list_keys.move_for(event.key, :row) else return
  event.prevent_default()
  to = list_keys.item_after(move, from, settings.history.stops.size, :stop, _ => true) else return
  settings.look_back(to)
  Window.focus("stop-{to}")
}

pub view Timeline() {
  live stops = settings.history.stops
  live visiting = settings.history.visiting

  <section id="timeline" aria-label="Timeline">
    <p id="looking-back" role="status">
      if settings.is_looking_back {
        "Looking back from year {year_text(settings.history.century)}"
      } else {
        "Choose a stop to look back"
      }
    </p>
    // Tab comes to just one of the stops, and the arrows go on from there.
    <div class="stops" role="toolbar" aria-label="Stops">
      for index, stop in @stops key index {
        <button
          id="stop-{index}"
          class="plain"
          style.background-color={color_of(stop.census.chapter)}
          aria-label={name_of(stop.value)}
          aria-current={@visiting == index}
          data-tip={name_of(stop.value)}
          tabindex={if index == (@visiting else (@stops.size - 1)) { 0 } else { -1 }}
          on.click={settings.look_back(index)}
          on.keydown={press(event, index)}
        >
          "{stop.world.century() / 10}"
        </button>
      }
    </div>
    <p id="stop-name" class="muted">
      if shown.stop is some(stop) { {name_of(stop.value)} } else { "In thousands of years" }
    </p>
    <div class="ways">
      <button
        class="small"
        disabled={not settings.is_looking_back}
        on.click={settings.go_on_from_here()}
      >
        "Go on from here"
      </button>
      <button
        class="small"
        disabled={not settings.is_looking_back}
        on.click={settings.return_to_latest()}
      >
        "Latest"
      </button>
    </div>
  </section>
}
