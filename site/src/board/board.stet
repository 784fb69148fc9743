// The wall of tiles that she works on.
import ../making/vector { Vector }
import ../state/display
import ../state/hand
import ../state/trial
import ../state/workshop
import ./drawing { edge, whole_board }
import ./overlay { Changed, Draft, Finds, Missed, Pins, Tested }
import ./sheet { Clashes, Sheet }
import ./tiles { Tiles }

pub view Board() {
  <div
    id="board"
    class="board"
    class.finished={workshop.is_finished}
    role="application"
    tabindex="0"
    aria-label="The pattern"
    aria-describedby="instruction"
    on.pointerdown={hand.follow_pointer(:down, event)}
    on.pointermove={hand.follow_pointer(:move, event)}
    on.pointerup={hand.follow_pointer(:up, event)}
    on.pointerleave={hand.follow_pointer(:leave, event)}
    on.pointercancel={hand.follow_pointer(:cancel, event)}
    on.keydown={press_key(event)}
  >
    <Layer class="wall"><Tiles pattern={trial.wall} area={whole_board}/></Layer>
    <Layer class="copy">
      if trial.tested_mark is some(mark) { <Sheet mark={mark}/> }
    </Layer>
    <Layer class="marks">
      if not trial.clashes.is_empty() { <Clashes clashes={trial.clashes}/> }
      if not trial.is_copy_shown and not workshop.is_finished { <Pins/> }
      if display.shows_marks {
        if workshop.revealed_trick is some(trick) { <Changed pair={trick.pair}/> }
        if not trial.is_copy_shown and not trial.shows_twin {
          <Finds/>
          if workshop.is_finished { <Missed/> }
        }
      }
      <Tested/>
      if not workshop.is_finished and not trial.is_copy_left { <Draft/> }
    </Layer>
    if trial.is_copy_left { <p class="caption">"Press the board to lift the copy"</p> }
  </div>
}

// Each layer is a picture of its own, so that a change to one doesn't repaint the others.
view Layer(children: view(), ...svg) {
  <svg viewBox="{-edge} {-edge} {2.0 * edge} {2.0 * edge}" aria-hidden="true" ...>children()</svg>
}

fn press_key(event: KeyEvent) {
  if event.alt or event.ctrl or event.meta { return }
  match event.key {
    "ArrowLeft" => hand.step(Vector { x: -1.0 })
    "ArrowRight" => hand.step(Vector { x: 1.0 })
    "ArrowUp" => hand.step(Vector { y: -1.0 })
    "ArrowDown" => hand.step(Vector { y: 1.0 })
    "Enter" | " " => if not event.repeat { hand.place_pin() }
    else => return
  }

  event.prevent_default()
}
