// The tools to mark with, and a line on how to use the one in hand.
import ../board/sketch { Sketch, Tool }
import ../rules/grid { Turn }
import ../state/hand
import ../state/workshop
import ./sign { Sign }

pub view Tools() {
  <div
    class="tools"
    class.with-glide={workshop.counts_glides}
    role="group"
    aria-label="What to mark"
  >
    <ToolButton tool={:mirror}/>
    if workshop.counts_glides { <ToolButton tool={:glide}/> }
    <ToolButton tool={:repeat}/>
    for turn in Turn.all { <ToolButton tool={:turn(turn)}/> }
  </div>
  <p id="instruction" class="instruction">{instruction(hand.sketch.tool, hand.sketch.pins.size)}</p>
}

view ToolButton(tool: Tool) {
  <button
    class.turn={tool is :turn(_)}
    aria-pressed={hand.sketch.tool == tool}
    on.click={hand.pick_up(tool)}
  >
    <Sign tool={tool}/>
    {label(tool)}
  </button>
}

pub table label(tool: Tool) -> Str {
  :mirror         => "Mirror"
  :glide          => "Glide"
  :repeat         => "Repeat"
  :turn(:half)    => "Half turn"
  :turn(:third)   => "Third turn"
  :turn(:quarter) => "Quarter turn"
  :turn(:sixth)   => "Sixth turn"
}

table instruction(tool: Tool, pins: Int) -> Text {
  :mirror     | 0 => "Drag from a pin along a line where the pattern could be folded in two."
  :mirror     | _ => "Now choose the line's direction, or choose the same pin to let go."
  :glide      | 0 => "Drag from a pin along a line, as far as the pattern must slide once it's flipped."
  :glide      | _ => "Now choose where the slide ends, or choose the same pin to let go."
  :repeat     | 0 => "Outline the smallest patch that repeats. Choose a pin for its first corner."
  :repeat     | 1 => "Choose the next corner, where the pattern begins again."
  :repeat     | _ => "Choose the third corner, where it begins again in another direction."
  :turn(turn) | _ => "Choose a pin that the pattern could turn {360 / turn.order}° around and look the same."
}
