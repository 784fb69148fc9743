// The tool in her hand, and the mark that she's in the middle of making with it.
import ../board/sketch as sketches { Sketch, Tool, is_on_board, nearest_pin, next_pin }
import ../making/vector { Vector, on_wall }
import ../rules/point { origin }
import ./gesture { Signal }
import ./trial
import ./workshop

// A press that puts down a mark's first pin can be dragged to its second, or else just let go. The
// second half of a double click counts for nothing, unless it turns out to be a drag.
type Purpose = starts_mark | continues_mark | doubles_last

pub var sketch = Sketch(:mirror)

// Where the pointer or the keyboard's cursor is, while it's on the board.
pub var aim: Vector? = none

// What her latest press is for.
var purpose = Purpose.starts_mark

pub live aimed_pin = @aim.map(place => nearest_pin(place, workshop.grid))
pub live preview = if @aim is some(place) { @sketch.preview(place, workshop.grid) } else { none }

pub fn pick_up(tool: Tool) {
  trial.lift_copy()
  @sketch = Sketch(tool)
  gesture.forget_press()
}

// Lets go of the held pins, and of any press that would have added to them. She keeps her tool.
pub fn drop_pins() {
  @sketch = Sketch(@sketch.tool)
  gesture.forget_press()
}

pub fn drop_aim() { @aim = none }

pub fn follow_pointer(signal: Signal, event: PointerEvent) {
  made = gesture.hear(signal, event) else return
  match made {
    :hover(place) => @aim = place
    :press(place) => begin_press(place)
    :double_press => @purpose = :doubles_last
    :drag(from, to) => {
      treat_as_drag(from)
      @aim = to
    }
    :click(place) => end_press(place, places_pin: @purpose == :continues_mark)
    :drag_end(place) => end_press(place, places_pin: true)
    :leave => drop_aim()
    :call_off => {
      drop_pins()
      drop_aim()
      trial.lift_copy()
    }
  }

  // A finger that has lifted points at nothing.
  if signal == :up and event.touch { drop_aim() }
}

fn begin_press(place: Vector) {
  @aim = place
  if trial.is_copy_left {
    gesture.forget_press()
    return trial.lift_copy()
  }

  starts_mark = @sketch.pins.is_empty() and @sketch.tool is not :turn(_)
  @purpose = if starts_mark { :starts_mark } else { :continues_mark }
  if starts_mark { place_pin() }
}

// Once a press turns out to be a drag, it's no longer half of a double click, and no longer the
// click that finishes a line.
fn treat_as_drag(from: Vector) {
  is_new_line = @sketch.tool.draws_line() and @purpose != :starts_mark
  if is_new_line { @sketch = Sketch(@sketch.tool) }
  if is_new_line or @purpose == :doubles_last { begin_press(from) }
}

fn end_press(place: Vector, places_pin: Bool) {
  @aim = place

  // Letting go off the board calls a mark off, unless it's a line, which can run on past the edge.
  if not is_on_board(place) and not @sketch.tool.draws_line() {
    drop_pins()
    trial.lift_copy()
  } else if places_pin {
    place_pin()
  }
}

pub fn step(direction: Vector) {
  pin = @aimed_pin.map(from => next_pin(from, direction, workshop.grid)) else origin
  @aim = on_wall(pin, workshop.grid)
}

pub fn place_pin() {
  place = @aim else return
  was_covered = trial.is_copy_left
  trial.lift_copy()
  if was_covered or workshop.is_finished { return }
  if @sketch.is_astray(place, workshop.grid) { trial.refuse(@sketch.tool) }
  if @sketch.place(place, workshop.grid) is some(mark) { trial.submit(mark) }
}
