// What the viewer is doing on the map.
import shading { Vec2, clamp, vec2 }
import extra/gestures
import ../grid
import ../nature/shaping
import ../nature/storm
import ../picture/marks { Brush }
import ../section { Cut }
import ./navigation { move_map, place_of, size_of }
import ./settings

// A cut has to be at least this many cells long.
const shortest_cut = 6

pub table Tool | label: Str | hint: Str {
  lava         | "Lava"     | "Hold on the map to pour lava, and drag to shape the volcano."
  dig          | "Dig"      | "Hold or drag to carve a valley, or to cut a pass through the reef."
  sand         | "Sand"     | "Hold or drag to heap up an islet, or to fill a pass."
  storm        | "Storm"    | "Click the reef to send cyclones against it."
  slice        | "Slice"    | "Drag a line anywhere to see what's buried under it."
  look         | "Look"     | "Drag to move the map, and scroll or pinch to zoom."
}

// Some work on the island. A storm takes no time to send.
pub data Stroke { tool: Tool, at: Vec2, seconds: F32 = 0 }

pub var tool = Tool.lava
pub var cut = Cut {}

// The work that the world has yet to be given.
pub var strokes_due = List<Stroke>()

var pointers = gestures.Pointers.new()

// Where on the map the pointer went down, for as long as it's held.
var pressed_at: Vec2? = none

var pointing_at: Vec2? = none

pub fn brush() -> Brush {
  at = @pointing_at else return Brush {}
  match @tool {
    :lava => Brush { at, radius: 3 }
    :dig => Brush { at, radius: shaping.digging_radius }
    :sand => Brush { at, radius: shaping.heaping_radius }
    :storm => Brush { at, radius: storm.wind_radius }
    :slice => Brush { at, radius: 2 }
    :look => Brush {}
  }
}

pub fn is_available(choice: Tool) -> Bool {
  match choice {
    :lava | :dig | :sand => not settings.is_looking_back
    :storm => settings.can_time_pass  // It needs centuries to blow in.
    :slice | :look => true
  }
}

pub fn pick_up(chosen: Tool) {
  if is_available(chosen) { @tool = chosen }
}

task fall_back_to_looking {
  run while not is_available(@tool)

  @tool = :look
}

// A second finger puts the tool down, and moves the map instead.
pub fn press(event: PointerEvent) {
  if event.button != 0 { return }
  @pointers.press(event)
  @pointing_at = place_of(event)
  if @pointers.count() > 1 {
    call_off()
  } else {
    @pressed_at = @pointing_at
    if event.touch { wait_for_pinch() }
  }
}

pub fn move(event: PointerEvent) {
  to = place_of(event)
  @pointing_at = to
  motion = @pointers.move(event) else return
  if @tool == :look or motion.pointer_count > 1 {
    move_map(motion, size_of(event))
  } else {
    drag_to(to)
  }
}

pub fn lift(event: PointerEvent) {
  if @held_back is some([]) { work_for(shortest_touch) }
  stop_waiting()
  is_called_off = event.touch and @pressed_at is none
  if @pointers.lift(event) and not is_called_off { tap(place_of(event)) }
  @pressed_at = none
}

fn drag_to(to: Vec2) {
  if @held_back is not none { return }
  if @tool == :slice and @pressed_at is some(from) and (to - from).length() >= shortest_cut {
    @cut = Cut { from, to }
  }
}

fn tap(place: Vec2) {
  if @tool == :storm { @strokes_due.push(Stroke { tool: :storm, at: place }) }
  if @tool == :slice { @cut = @cut.through(place) }
}

fn work_for(seconds: F32) {
  if @pressed_at is none or @tool is :storm | :slice | :look { return }
  stroke = Stroke { tool: @tool, at: @pointing_at else return, seconds }
  if edit @held_back is some(strokes) { strokes.push(stroke) } else { @strokes_due.push(stroke) }
}

// The work that's due in a frame of this length.
pub fn take_strokes(seconds: F32) -> List<Stroke> {
  work_for(seconds)
  replace(edit @strokes_due, [])
}

pub fn forget_strokes() {
  @strokes_due.clear()
  if edit @held_back is some(strokes) { strokes.clear() }
}

pub fn leave() { @pointing_at = none }

pub fn cancel(event: PointerEvent) {
  @pointers.cancel(event)
  call_off()
}

// ## A finger, which may turn out to be the first of a pinch

// Two fingers that land this close together are a pinch, and use no tool.
const pinch_time = 150ms

// A tap that falls between two frames works for this many seconds.
const shortest_touch = 0.02

// What a finger has done so far, for as long as a second may still join it.
var held_back: List<Stroke>? = none

// When a finger last landed anywhere on the page, unless one has lifted since.
var landed_at: F64? = none

action wait_for_pinch() {
  restart if running

  @held_back = some([])
  await sleep(pinch_time + 1ms)

  // A busy page may not have heard the second finger yet, but does before its next frame.
  _ = await Window.next_frame()
  stop_waiting()
}

fn stop_waiting() {
  @strokes_due.append(@held_back.take() else return)
  if @pointing_at is some(to) { drag_to(to) }
}

fn call_off() { (@pressed_at, @held_back) = (none, none) }

// One finger of a pinch may miss the map. The page calls this for every press, after `press`.
pub fn press_anywhere(event: PointerEvent) {
  if not event.touch { return }
  earlier = replace(edit @landed_at, event.time_stamp) else return
  if @held_back is not none and event.time_stamp - earlier <= F64(pinch_time.ms()) { call_off() }
}

pub fn lift_anywhere() { @landed_at = none }

// ## The keyboard, whose arrows stand in for the pointer, and Space or Enter for its button

// An arrow moves the aim by this many cells of an unzoomed map.
const aiming_step = 3

// Whether Space or Enter is down, and the aim hasn't moved since.
var is_key_tapping = false

table way_of(key: Str) -> Vec2? {
  "ArrowLeft"  => vec2(-1, 0)
  "ArrowRight" => vec2(1, 0)
  "ArrowUp"    => vec2(0, -1)
  "ArrowDown"  => vec2(0, 1)
  else         => none
}

fn is_button(event: KeyEvent) -> Bool { event.key == " " or event.key == "Enter" }

fn aim() -> Vec2 { @pointing_at else navigation.viewpoint.center }

pub fn press_key(event: KeyEvent) {
  if event.ctrl or event.alt or event.meta { return }
  if is_button(event) {
    if not event.repeat {
      (@pointing_at, @pressed_at, @is_key_tapping) = (aim(), aim(), true)
    }
  } else if @tool != :look and way_of(event.key) is some(way) {
    move_aim(way)
  } else {
    move_map(gestures.key(event, 100.0, 100.0) else return, vec2(100, 100))
    put_down()
  }

  event.prevent_default()
}

fn move_aim(way: Vec2) {
  to = (aim() + way * (aiming_step / navigation.viewpoint.zoom)).map(
    axis => clamp(axis, 0, grid.side)
  )
  (@pointing_at, @is_key_tapping) = (to, false)
  navigation.bring_into_view(to)
  drag_to(to)
}

pub fn lift_key(event: KeyEvent) {
  if not is_button(event) { return }
  if @is_key_tapping { tap(aim()) }
  (@pressed_at, @is_key_tapping) = (none, false)
}

// The map doesn't hear a key being let go once it has lost the focus, so it calls this then.
pub fn put_down() {
  (@pointing_at, @pressed_at, @is_key_tapping) = (none, none, false)
}
