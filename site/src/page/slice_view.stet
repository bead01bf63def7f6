// The slice, with its scale and its key.
import browser
import ../grid
import ./hand
import ./painting

const marked_heights = [200, 100, 0, -60, -200, -400, -800]

pub view SliceView() {
  live kilometers = F64((hand.cut.to - hand.cut.from).length() * grid.cell_meters / 1000)

  <section class="picture slice" aria-label="Slice">
    <canvas
      id="slice"
      role="img"
      aria-label="The beds of basalt, reef, rubble and sand under the map's dashed line"
      on.mount={painting.show_slice_on(element)}
    ></canvas>
    for height in marked_heights {
      percent = F64(painting.gauge.place_of(F32(height)) * 100)
      if 4.0 < percent < 87.0 {
        <span class="height" style.top="{percent}%">"{height} m"</span>
      }
    }
    <span class="uneven">"Uneven scale of heights"</span>
    <ul class="key" aria-label="Key">
      <li class="store store-coral">"Living coral"</li>
      <li class="store store-basalt">"Basalt"</li>
    </ul>
    <span class="span">"{@kilometers.to_fixed(1)} km across, with a line every 50,000 years"</span>
  </section>
}
