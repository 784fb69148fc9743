// What's drawn over the tiles: the pins, her marks, and the one that she's making.
import ../making/vector { on_wall }
import ../rules/mark { Mark }
import ../rules/near_miss { NearMiss }
import ../state/display
import ../state/hand
import ../state/trial
import ../state/workshop
import ./edged { Edged }
import ./sketch { pins_on_board }
import ./spread { spreads }
import ./symbols

// A turn's badge is kept small where there are many, so that it doesn't hide an inlay.
table Look | badge_radius: F64 {
  found    | 0.08
  echo     | 0.045
  draft    | 0.09
  tested   | 0.06
  missed   | 0.08
}

view Symbol(mark: Mark, look: Look) {
  live path = symbols.path(mark, workshop.grid, look.badge_radius)

  <Edged
    path={@path}
    class="symbol {look.name}"
    class.badge-sign={mark is :turn(..)}
    class.glide={mark is :glide(..)}
    class.patch={mark is :repeat(_)}
  >
    if mark is :glide(..) and look != :echo {
      <Edged class="slide" path={symbols.slide_arrow(mark, workshop.grid)}/>
    }
  </Edged>
}

pub view Finds() {
  live finds = turns_on_top(workshop.round.finds())
  live echoes = if display.spread is some(kind) {
    @finds
      .filter(mark => spreads(kind, mark))
      .flat_map(mark => symbols.echoes(mark, workshop.survey))
  } else {
    []
  }

  for i, mark in @echoes key i { <Symbol mark={mark} look={:echo}/> }
  for i, mark in @finds key i { <Symbol mark={mark} look={:found}/> }
}

pub view Missed() {
  for i, mark in turns_on_top(workshop.round.missed()) key i {
    <Symbol mark={mark} look={:missed}/>
  }
}

// Circles the piece that makes a near miss, in every repeat.
pub view Changed(pair: NearMiss) {
  live path = symbols.circles(pair.whole, pair.changed_spots())

  <Edged class="changed" path={@path}/>
}

pub view Tested() {
  if (trial.is_copy_shown or trial.shows_twin) and trial.tested_mark is some(mark) {
    <Symbol mark={mark} look={:tested}/>
  }
}

pub view Pins() {
  live path = symbols.dots(pins_on_board(workshop.grid), workshop.grid)

  <Edged class="pins" path={@path}/>
}

pub view Draft() {
  live held = hand.sketch.pins + if hand.aimed_pin is some(pin) { [pin] } else { [] }

  if hand.preview is some(mark) {
    <Symbol mark={mark} look={:draft}/>
  } else if hand.sketch.tool == :repeat and @held.size > 1 {
    side = symbols.line(@held.map(pin => on_wall(pin, workshop.grid)))
    <Edged class="symbol draft" path={side}/>
  }

  if hand.sketch.tool is not :turn(_) {
    shown = if hand.preview is some(:mirror(..) | :glide(..)) { hand.sketch.pins } else { @held }
    path = symbols.dots(shown, workshop.grid)
    <Edged class="pins held" path={path}/>
  }
}

fn turns_on_top(marks: [Mark]) -> List<Mark> { marks.sorted_by(mark => mark is :turn(..)) }
