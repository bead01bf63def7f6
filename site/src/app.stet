// The page.
import browser
import ./page/stage

view Page() {
  <main class="dark">
    <canvas
      id="map"
      role="img"
      aria-label="The island from above"
      on.mount={stage.show_map_on(element)}
    ></canvas>
    if stage.has_gpu == false {
      <p class="alert no-gpu">"This page needs a browser that has WebGPU."</p>
    }
  </main>
}
