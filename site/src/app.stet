// The page.
import extra/panes { Pane, Panes }
import ./page/help { Help }
import ./page/map_view { MapView }
import ./page/panel { Panel }
import ./page/slice_view { SliceView }

const pictures = [Pane { label: "Map", least: 160 }, Pane { label: "Slice", size: 210, least: 90 }]

view Page() {
  <main class="dark" on.keydown={help.press(event)}>
    <div class="pictures">
      <Panes panes={pictures} is_stacked={true}>
        view pane(index) {
          if index == 0 { <MapView/> } else { <SliceView/> }
        }
      </Panes>
    </div>
    <Panel/>
    <Help/>
  </main>
}
