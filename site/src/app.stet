// The page.
import extra/panes { Pane, Panes }
import widgets/dialog
import widgets/tooltips
import ./history { History }
import ./nature/shaping
import ./nature/slopes
import ./page/help { Help }
import ./page/map_pointer
import ./page/map_view { MapView }
import ./page/opening { Afresh, Opening }
import ./page/panel { Panel }
import ./page/settings
import ./page/slice_view { SliceView }
import ./page/stage
import ./rules/climate { Climate }
import ./rules/seabed { Seabed }
import ./world { World }

with Opening = Afresh {}

// No handler or task lets a century pass under any sea but the one on the page's chart.
claim never uses World.step except [History.pass_century]
claim never uses History.pass_century except [settings.pass_century]
claim never uses Seabed.grow except [World.step]

// The chart is only bent by these two, which claim that they leave its past alone.
claim never uses Climate.pull except [History.pull_sea, History.set_forecast]
claim never uses Climate.follow except [History.set_forecast]

// Mineral only reaches the deep by sliding off the map's edge, or by being dug out.
claim never uses Seabed.spill except [slopes.slide, shaping.dig]

// It only comes back by the viewer's hand, so an island that's left alone never gets any.
claim never uses Seabed.dredge except [World.heap_sand]

// The viewer's work is never lost without their yes, and nor is an island of 10,000 years or more.
claim before settings.raise_new_island() {
  dialog.confirm returned true
    or not (stage.is_worked_on
      or settings.history.choices.was_sea_bent
      or settings.history.century >= 100)
}

// Nor is what came after a stop.
claim before History.forget_later(_) { dialog.confirm returned true }

// No lava cools and no tool touches the latest world while a stop is shown.
claim before stage.run_world(_, _, _) { settings.history.visiting is none }
claim never uses World.cool except [stage.run_world]
claim never uses stage.use_tool except [stage.run_world]
claim never uses World.erupt except [stage.use_tool]
claim never uses World.dig except [stage.use_tool]
claim never uses World.heap_sand except [stage.use_tool]
claim never uses World.send_storm except [stage.use_tool]

const pictures = [Pane { label: "Map", least: 160 }, Pane { label: "Slice", size: 210, least: 90 }]

view Page() {
  <main
    class="dark"
    on.keydown={help.press(event)}
    on.pointerdown={map_pointer.land_anywhere(event)}
    on.pointerup={map_pointer.lift_anywhere()}
  >
    <div class="pictures">
      <Panes panes={pictures} is_stacked={true}>
        view pane(index) {
          if index == 0 { <MapView/> } else { <SliceView/> }
        }
      </Panes>
    </div>
    <Panel/>
    <Help/>
    <dialog.ConfirmDialog/>
    <tooltips.Tooltips popup_class="tip"/>
  </main>
}
