// What's drawn over the tiles: the pins, her marks, and the one that she's making.
import ../making/vector { on_wall }
import ../rules/mark { Mark }
import ../rules/near_miss { NearMiss }
import ../state/display
import ../state/hand
import ../state/trial
import ../state/workshop
import ./sketch { pins_on_board }
import ./spread { spreads }
import ./symbols

// A turn's badge is kept small where there are many, so that it doesn't hide an inlay.
table Look | badge_radius: F64 {
  found    | 0.08
  echo     | 0.045
  draft    | 0.09
  tested   | 0.06
  missed   | 0.08
}

// A dark edge keeps the line clear on any glaze.
view Symbol(mark: Mark, look: Look) {
  live path = symbols.path(mark, workshop.grid, look.badge_radius)

  <g
    class="symbol {look.name}"
    class.badge-sign={mark is :turn(..)}
    class.glide={mark is :glide(..)}
    class.patch={mark is :repeat(_)}
  >
    <path class="edge" d={@path}/>
    <path class="line" d={@path}/>
    if mark is :glide(..) and look != :echo {
      arrow = symbols.slide_arrow(mark, workshop.grid)
      <g class="slide"><path class="edge" d={arrow}/><path class="line" d={arrow}/></g>
    }
  </g>
}

pub view Finds() {
  live finds = turns_on_top(workshop.round.finds())
  live echoes = if display.spread is some(kind) {
    @finds
      .filter(mark => spreads(kind, mark))
      .flat_map(mark => symbols.echoes(mark, workshop.survey))
  } else {
    []
  }

  for i, mark in @echoes key i { <Symbol mark={mark} look={:echo}/> }
  for i, mark in @finds key i { <Symbol mark={mark} look={:found}/> }
}

pub view Missed() {
  for i, mark in turns_on_top(workshop.round.missed()) key i {
    <Symbol mark={mark} look={:missed}/>
  }
}

// Circles the piece that makes a near miss, in every repeat.
pub view Changed(pair: NearMiss) {
  live path = symbols.circles(pair.whole, pair.changed_spots())

  <g class="changed"><path class="edge" d={@path}/><path class="line" d={@path}/></g>
}

pub view Tested() {
  if (trial.is_copy_shown or trial.shows_twin) and trial.tested_mark is some(mark) {
    <Symbol mark={mark} look={:tested}/>
  }
}

pub view Pins() {
  live path = symbols.dots(pins_on_board(workshop.grid), workshop.grid)

  <g class="pins"><path class="edge" d={@path}/><path class="line" d={@path}/></g>
}

pub view Draft() {
  live held = hand.sketch.pins + if hand.aimed_pin is some(pin) { [pin] } else { [] }

  if hand.preview is some(mark) {
    <Symbol mark={mark} look={:draft}/>
  } else if hand.sketch.tool == :repeat and @held.size > 1 {
    side = symbols.line(@held.map(pin => on_wall(pin, workshop.grid)))
    <g class="symbol draft"><path class="edge" d={side}/><path class="line" d={side}/></g>
  }

  if hand.sketch.tool is not :turn(_) {
    shown = if hand.preview is some(:mirror(..) | :glide(..)) { hand.sketch.pins } else { @held }
    path = symbols.dots(shown, workshop.grid)
    <g class="pins held"><path class="edge" d={path}/><path class="line" d={path}/></g>
  }
}

fn turns_on_top(marks: [Mark]) -> List<Mark> { marks.sorted_by(mark => mark is :turn(..)) }
