// One press on the map, from its start to its end, and the work that it leaves for the world.
// map_pointer.stet and map_keys.stet take it through these steps.
import shading { Vec2 }
import ./hand { Stroke }
import ./map_pointer

// A press that has been `called_off` is over, though a pointer is still down on the map.
type Phase = up | down(from: Vec2) | called_off

// A finger may turn out to be the first of a pinch, so what it does is held back while it waits.
// The wait runs its course even if the keyboard ends the press, which is why it isn't a phase.
data Press { phase: Phase = :up, is_waiting: Bool = false, held_back: List<Stroke> = [] }

var current = Press {}

// The work that the world has yet to be given.
var strokes_due = List<Stroke>()

// ## Starting and ending

pub fn start(place: Vec2) {
  hand.aim_at(place)
  @current.phase = :down(from: place)
}

// What it has done stays done.
pub fn end() {
  @current.phase = if map_pointer.is_down() { :called_off } else { :up }
}

// Ends it, and drops whatever has been held back.
pub fn call_off() {
  @current = Press {}
  end()
}

pub fn is_called_off() -> Bool { @current.phase is :called_off }

// ## Using the tool

fn hold_for(seconds: F32) {
  if @current.phase is not :down(_) { return }
  stroke = hand.hold_for(seconds) else return
  if @current.is_waiting { @current.held_back.push(stroke) } else { @strokes_due.push(stroke) }
}

// Call this when the aim has moved.
pub fn drag() {
  if not @current.is_waiting and @current.phase is :down(from) { hand.drag_from(from) }
}

pub fn tap(place: Vec2) {
  if hand.tap(place) is some(stroke) { @strokes_due.push(stroke) }
}

// ## A finger's wait

// A touch that falls between two frames works for this many seconds.
const shortest_touch = 0.02

pub fn is_waiting() -> Bool { @current.is_waiting }

pub fn start_waiting() { @current.is_waiting = true }

// It wasn't a pinch, so all that was held back is now done.
pub fn stop_waiting() {
  if not @current.is_waiting { return }
  @strokes_due.append(@current.held_back)
  @current = Press { phase: @current.phase }
  drag()
}

// The finger has lifted, perhaps before any frame gave it work to do.
pub fn stop_waiting_early() {
  if @current.is_waiting and @current.held_back.is_empty() { hold_for(shortest_touch) }
  stop_waiting()
}

// ## Handing the work to the world

pub fn has_strokes_due() -> Bool { not @strokes_due.is_empty() }

// The work that's due in a frame of this length.
pub fn take_strokes(seconds: F32) -> List<Stroke> {
  hold_for(seconds)
  replace(edit @strokes_due, [])
}

// The press goes on, but the world that its work was meant for has gone.
pub fn forget_strokes() {
  @strokes_due.clear()
  @current.held_back.clear()
}
