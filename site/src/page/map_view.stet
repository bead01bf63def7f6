// The map, and what floats over it.
import browser
import ./hand
import ./stage

pub view MapView() {
  <section class="picture" aria-label="Map">
    <canvas
      id="map"
      role="img"
      aria-label="The island and its reef from above"
      on.mount={stage.show_map_on(element)}
      on.pointerdown={hand.press(event)}
      on.pointermove={hand.move(event)}
      on.pointerup={hand.lift(event)}
      on.pointercancel={hand.cancel(event)}
    ></canvas>
    if stage.has_gpu == false {
      <p class="alert no-gpu">"This page needs a browser that has WebGPU."</p>
    }
  </section>
}
