// The tool that's in hand, and what holding, dragging or tapping does with it. press.stet says
// when.
import shading { Vec2 }
import ../nature/shaping
import ../nature/storm
import ../picture/marks { Brush }
import ../section { Cut }
import ./settings

// A cut has to be at least this many cells long.
const shortest_cut = 6

// Work on the ground, which goes on for as long as its tool is held.
pub type Earthwork = lava | dig | sand

// Some work on the island.
pub type Stroke = earthwork(kind: Earthwork, at: Vec2, seconds: F32) | storm(at: Vec2)

pub table Tool | label: Str | earthwork: Earthwork? | hint: Str {
  lava         | "Lava"     | :lava                 | "Hold on the map to pour lava, and drag to shape the volcano."
  dig          | "Dig"      | :dig                  | "Hold or drag to carve a valley, or to cut a pass through the reef."
  sand         | "Sand"     | :sand                 | "Hold or drag to heap up an islet, or to fill a pass."
  storm        | "Storm"    | none                  | "Click the reef to send cyclones against it."
  slice        | "Slice"    | none                  | "Drag a line anywhere to see what's buried under it."
  look         | "Look"     | none                  | "Drag to move the map, and scroll or pinch to zoom."
}

pub var tool = Tool.lava
pub var cut = Cut {}

// The place on the map that the pointer or the arrow keys have chosen.
pub var aim: Vec2? = none

pub fn aim_at(place: Vec2?) { @aim = place }

pub fn brush() -> Brush {
  at = @aim else return Brush {}
  match @tool {
    :lava => Brush { at, radius: 3 }
    :dig => Brush { at, radius: shaping.digging_radius }
    :sand => Brush { at, radius: shaping.heaping_radius }
    :storm => Brush { at, radius: storm.wind_radius }
    :slice => Brush { at, radius: 2 }
    :look => Brush {}
  }
}

pub fn is_available(choice: Tool) -> Bool {
  if choice == :storm { return settings.can_time_pass }  // It needs centuries to blow in.
  choice.earthwork is none or not settings.is_looking_back
}

pub fn pick_up(chosen: Tool) {
  if is_available(chosen) { @tool = chosen }
}

task fall_back_to_looking {
  run while not is_available(@tool)

  @tool = :look
}

// Returns any work that it does.
pub fn hold_for(seconds: F32) -> Stroke? {
  :earthwork(kind: try @tool.earthwork, at: try @aim, seconds: seconds)
}

pub fn drag_from(from: Vec2) {
  if @tool == :slice and @aim is some(to) and (to - from).length() >= shortest_cut {
    @cut = Cut { from, to }
  }
}

// Returns any work that it does.
pub fn tap(place: Vec2) -> Stroke? {
  if @tool == :slice { @cut = @cut.through(place) }
  if @tool == :storm { :storm(at: place) } else { none }
}
