// The tool in her hand, and the mark that she's in the middle of making with it.
import page
import ../board/drawing { half_width }
import ../board/sketch as sketches { Sketch, Tool, is_on_board, nearest_pin, next_pin }
import ../making/vector { Vector, on_wall }
import ../rules/point { origin }
import ./trial
import ./workshop

// A press that moves less than this, in cells, is only a tap with a shaky finger.
const least_drag = 0.15

// A press this soon after the last, and this near it, is the second half of a double click. These
// are in milliseconds and pixels, and even a small phone's pins are further apart.
const double_press_time = 500.0
const double_press_reach = 16.0

// A press that puts down a mark's first pin can be dragged to its second, or else just let go. The
// second half of a double click counts for nothing, unless it turns out to be a drag.
type Purpose = starts_mark | continues_mark | doubles_last

data Press { pointer: Int, from: Vector, purpose: Purpose }

// Where in the window a press was let go, and when.
data Release { place: Vector, time: F64 }

pub var sketch = Sketch(:mirror)

// Where the pointer or the keyboard's cursor is, while it's on the board.
pub var aim: Vector? = none

var press: Press? = none
var last_release: Release? = none

// The fingers that are on the board. From when there are two until there are none, it's a pinch.
var fingers = Set<Int>()
var is_pinch = false

pub live aimed_pin = @aim.map(place => nearest_pin(place, workshop.grid))
pub live preview = if @aim is some(place) { @sketch.preview(place, workshop.grid) } else { none }

pub fn pick_up(tool: Tool) {
  trial.lift_copy()
  @sketch = Sketch(tool)
  @press = none
}

// Lets go of the held pins, and of any press that would have added to them. She keeps her tool.
pub fn drop_pins() {
  @sketch = Sketch(@sketch.tool)
  @press = none
}

pub fn drop_aim() { @aim = none }

pub fn pointer_down(event: PointerEvent) {
  if event.touch { @fingers.add(event.id) }
  if @fingers.size > 1 { begin_pinch() }
  if event.button != 0 or is_ignored(event) { return }
  if is_double_press(event) {
    @press = Press { pointer: event.id, from: place_of(event), purpose: :doubles_last }
  } else {
    begin_press(event.id, place_of(event))
  }
}

fn begin_press(pointer: Int, from: Vector) {
  (@aim, @press) = (from, none)
  if trial.is_copy_left { return trial.lift_copy() }

  starts_mark = @sketch.pins.is_empty() and @sketch.tool is not :turn(_)
  @press = Press {
    pointer,
    from,
    purpose: if starts_mark { :starts_mark } else { :continues_mark },
  }

  if starts_mark { place_pin() }
}

pub fn pointer_move(event: PointerEvent) {
  if is_ignored(event) { return }
  if @press is some(held) and is_dragged(held, event) { begin_drag(held) }
  @aim = place_of(event)
}

// Once a press turns out to be a drag, it's no longer half of a double click, and no longer the
// click that finishes a line.
fn begin_drag(held: Press) {
  is_new_line = @sketch.tool.draws_line() and held.purpose != :starts_mark
  if is_new_line { @sketch = Sketch(@sketch.tool) }
  if is_new_line or held.purpose == :doubles_last { begin_press(held.pointer, held.from) }
}

pub fn pointer_up(event: PointerEvent) {
  held = @press else return
  if is_ignored(event) { return }
  @press = none
  @aim = place_of(event)

  // Letting go off the board calls a mark off, unless it's a line, which can run on past the edge.
  if not is_on_board(place_of(event)) and not @sketch.tool.draws_line() {
    drop_pins()
    trial.lift_copy()
  } else if held.purpose == :continues_mark or is_dragged(held, event) {
    place_pin()
  }

  if event.touch { @aim = none }
}

// This hears the whole page, since half of a double click can close a dialog and bare the board.
// The end of a pinch is no half of one.
pub fn note_release(event: PointerEvent) {
  release = Release { place: in_window(event), time: event.time_stamp }
  @last_release = if @is_pinch { none } else { release }
  forget_finger(event)
}

// This hears the whole page too, since a second finger may land beside the board and slide onto it.
pub fn note_move(event: PointerEvent) {
  if not event.touch or @fingers.is_empty() or @fingers.has(event.id) { return }
  finger = page.Rect { x: event.client_x, y: event.client_y, width: 1.0, height: 1.0 }
  if page.rect("#board") is some(board) and board.overlaps(finger) { begin_pinch() }
}

// A finger also leaves when its touch is interrupted.
pub fn pointer_leave(event: PointerEvent) {
  if @press is none { @aim = none }
  forget_finger(event)
}

fn begin_pinch() {
  @is_pinch = true
  pointer_cancel()
}

pub fn pointer_cancel() {
  drop_pins()
  drop_aim()
  trial.lift_copy()
}

fn forget_finger(event: PointerEvent) {
  @fingers.swap_remove(event.id)
  if @fingers.is_empty() { @is_pinch = false }
}

pub fn step(direction: Vector) {
  pin = @aimed_pin.map(from => next_pin(from, direction, workshop.grid)) else origin
  @aim = on_wall(pin, workshop.grid)
}

pub fn place_pin() {
  place = @aim else return
  was_covered = trial.is_copy_left
  trial.lift_copy()
  if was_covered or workshop.is_finished { return }
  if @sketch.is_astray(place, workshop.grid) { trial.refuse(@sketch.tool) }
  if @sketch.place(place, workshop.grid) is some(mark) { trial.submit(mark) }
}

// A press belongs to one pointer, and a pinch to none.
fn is_ignored(event: PointerEvent) -> Bool {
  @is_pinch or (@press is some(held) and held.pointer != event.id)
}

fn is_dragged(held: Press, event: PointerEvent) -> Bool {
  (place_of(event) - held.from).length() > least_drag
}

fn is_double_press(event: PointerEvent) -> Bool {
  @last_release is some(last)
    and event.time_stamp - last.time < double_press_time
    and (in_window(event) - last.place).length() < double_press_reach
}

fn in_window(event: PointerEvent) -> Vector { Vector { x: event.client_x, y: event.client_y } }

fn place_of(event: PointerEvent) -> Vector {
  Vector { x: event.x / event.width - 0.5, y: event.y / event.height - 0.5 } * (2.0 * half_width)
}
