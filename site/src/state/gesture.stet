// Tells clicks, drags, double clicks and pinches apart. It knows nothing of tools or marks.
import page
import ../board/drawing { half_width }
import ../making/vector { Vector }

// A press that moves less than this, in cells, is only a tap with a shaky finger.
const least_drag = 0.15

// A press this soon after the last, and this near it, is the second half of a double click. These
// are in milliseconds and pixels, and even a small phone's pins are further apart.
const double_press_time = 500.0
const double_press_reach = 16.0

// What the browser says of a pointer on the board. The last two are heard from the whole page,
// since a second finger may land beside the board and slide onto it, and half of a double click can
// close a dialog and bare the board.
pub type Signal = down | move | up | leave | cancel | page_move | page_up

// What she has done. Places are in cells from the board's middle.
pub type Gesture =
  | hover(Vector)
  | press(Vector)
  | double_press
  | drag(from: Vector, to: Vector)
  | click(Vector)
  | drag_end(Vector)
  | leave
  | call_off

type Phase = idle | pressing(pointer: Int, from: Vector) | pinching

// Where in the window a press was let go, and when.
data Release { place: Vector, time: F64 }

var phase = Phase.idle
var last_release: Release? = none

// The fingers that landed on the board, and are still down.
var fingers = Set<Int>()

pub fn hear(signal: Signal, event: PointerEvent) -> Gesture? {
  if signal == :down and event.touch { @fingers.add(event.id) }

  // A finger also leaves when its touch is interrupted.
  if signal is :leave | :page_up { @fingers.swap_remove(event.id) }

  // The end of a pinch is no half of a double click.
  if signal == :page_up {
    release = Release { place: in_window(event), time: event.time_stamp }
    @last_release = if @phase is :pinching { none } else { release }
  }

  (next, gesture) = transition(signal, event)
  @phase = next
  gesture
}

// The press that's under way, if there is one, will come to nothing. A pinch goes on.
pub fn forget_press() {
  if @phase is :pressing(..) { @phase = :idle }
}

// All that a touch or a press can become: the next phase, and what that means. The first arm that
// matches wins.
fn transition(signal: Signal, event: PointerEvent) -> (Phase, Gesture?) {
  match (@phase, signal) {
    // It's a pinch from when two fingers are on the board until none is.
    (_, :down) if @fingers.size > 1 => (:pinching, :call_off)
    (_, :page_move) if is_second_finger(event) => (:pinching, :call_off)
    (:pinching, :page_up) if @fingers.is_empty() => (:idle, none)
    (:pinching, :leave) => (if @fingers.is_empty() { :idle } else { :pinching }, :leave)
    (:pinching, :cancel) => (:pinching, :call_off)
    (:pinching, _) => (:pinching, none)

    // A press belongs to one pointer, and ends as a click or a drag unless it's interrupted.
    (_, :cancel) => (:idle, :call_off)
    (:pressing(pointer, _), _) if pointer != event.id => (@phase, none)
    (_, :down) if event.button == 0 => (
      :pressing(event.id, on_board(event)),
      if is_double_press(event) { :double_press } else { :press(on_board(event)) },
    )
    (:pressing(_, from), :move) if is_drag(from, event) => (@phase, :drag(from, on_board(event)))
    (:pressing(_, from), :up) if is_drag(from, event) => (:idle, :drag_end(on_board(event)))
    (:pressing(..), :up) => (:idle, :click(on_board(event)))

    // Otherwise she's only pointing.
    (_, :move) => (@phase, :hover(on_board(event)))
    (:idle, :leave) => (:idle, :leave)
    else => (@phase, none)
  }
}

// Whether a finger that landed beside the board has slid onto it, while another is there.
fn is_second_finger(event: PointerEvent) -> Bool {
  if not event.touch or @fingers.is_empty() or @fingers.has(event.id) { return false }
  finger = page.Rect { x: event.client_x, y: event.client_y, width: 1.0, height: 1.0 }
  page.rect("#board") is some(board) and board.overlaps(finger)
}

fn is_drag(from: Vector, event: PointerEvent) -> Bool {
  (on_board(event) - from).length() > least_drag
}

fn is_double_press(event: PointerEvent) -> Bool {
  @last_release is some(last)
    and event.time_stamp - last.time < double_press_time
    and (in_window(event) - last.place).length() < double_press_reach
}

fn in_window(event: PointerEvent) -> Vector { Vector { x: event.client_x, y: event.client_y } }

fn on_board(event: PointerEvent) -> Vector {
  Vector { x: event.x / event.width - 0.5, y: event.y / event.height - 0.5 } * (2.0 * half_width)
}
