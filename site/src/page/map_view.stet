// The map, and what floats over it.
import browser
import icons { Icon }
import extra/zoomable/buttons
import ../nature/coral
import ../picture/viewpoint { closest_zoom }
import ../rules/climate { year_text }
import ./hand { Tool }
import ./map_keys
import ./map_pointer
import ./navigation
import ./painting
import ./shown
import ./stage

pub view MapView() {
  <section class="picture" aria-label="Map">
    <canvas
      id="map"
      role="application"
      tabindex="0"
      aria-label="The island and its reef from above. The arrow keys aim, and Space uses the tool."
      on.mount={painting.show_map_on(element)}
      on.pointerdown={map_pointer.land(event)}
      on.pointermove={map_pointer.move(event)}
      on.pointerup={map_pointer.lift(event)}
      on.pointercancel={map_pointer.cancel(event)}
      on.pointerleave={map_pointer.leave()}
      on.wheel={navigation.scroll(event)}
      on.keydown={map_keys.key_down(event)}
      on.keyup={map_keys.key_up(event)}
      on.blur={map_keys.leave()}
    ></canvas>
    <Caption/>
    <Toolbar/>
    <div class="zoom">
      <buttons.Buttons
        can_zoom_in={navigation.viewpoint.zoom < closest_zoom}
        can_zoom_out={navigation.viewpoint != viewpoint.Viewpoint {}}
        on.zoom={navigation.zoom_by(value)}
      />
    </div>
    if painting.has_gpu == false {
      <p class="alert no-gpu">"This page needs a browser that has WebGPU."</p>
    }
  </section>
}

view Caption() {
  <div class="caption">
    <p id="year">"Year {year_text(shown.century)}"</p>
    <h2>{shown.census.chapter.title}</h2>
    // The stories tell of coral that grows, or may recover, which it no longer can.
    if shown.has_ended {
      <p id="ending" role="status">"The ages have ended."</p>
    } else {
      <p class="wide-only">{shown.census.chapter.story}</p>
    }
    if shown.century >= coral.first_cold_century {
      <p>"It has drifted into colder seas."</p>
    }
    <p id="counts">
      "{shown.census.islets.with_noun("islet", "islets")} · {shown.census.passes.with_noun("pass", "passes")}"
    </p>
  </div>
}

view Toolbar() {
  <div class="tools">
    <div class="segmented" role="group" aria-label="Tool">
      for choice in Tool.all {
        <button
          class="small"
          aria-pressed={hand.tool == choice}
          disabled={not hand.is_available(choice)}
          on.click={hand.pick_up(choice)}
        >
          match choice {
            :lava => <Icon name={icons.flame}/>
            :dig => <Icon name={icons.shovel}/>
            :sand => <Icon name={icons.tree_palm}/>
            :storm => <Icon name={icons.tornado}/>
            :slice => <Icon name={icons.slice}/>
            :look => <Icon name={icons.hand}/>
          }
          {choice.label}
        </button>
      }
    </div>
    <p id="hint" class.for-sand={hand.tool == :sand}>
      if hand.tool == :sand and stage.is_out_of_sand {
        "The deep has no sand to bring up just now."
      } else {
        {hand.tool.hint}
      }
    </p>
  </div>
}
