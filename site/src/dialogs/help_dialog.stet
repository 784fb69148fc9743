// The rules of the drill, and its keys.
import widgets/shortcuts
import ../board/sketch { Tool }
import ../panel/sign { Sign }
import ../rules/round { points_per_answer }
import ../state/commands
import ../state/workshop
import ./leaf_dialog { LeafDialog }

pub view HelpDialog(on.close) {
  <LeafDialog title="How it works" on.close={on.close()}>
    <p>
      "A tile cutter has to see how a pattern repeats before cutting a single piece. A mark is "
      "right when it carries every piece onto one of the same shape and color."
    </p>
    <ul class="kinds">
      <Kind tool={:mirror} title="Mirrors">
        "Drag from a pin along the line. The copy flips over it. Lines that run different ways "
        "are different mirrors, and so are two side by side that cross different pieces."
      </Kind>
      <Kind tool={:glide} title="Glides">
        "Drag from a pin along the line, and stop where the slide ends. The copy flips and then "
        "slides, as footprints do. Mark the shortest slide, on a line that isn't a mirror."
        if not workshop.counts_glides { " You can mark these from your next pattern on." }
      </Kind>
      <Kind tool={:turn(:quarter)} title="Turns">
        "Choose how far to turn, and then a pin. Look between the stars as well as in them, and "
        "mark the finest turn that fits."
      </Kind>
      <Kind tool={:repeat} title="The repeat">
        "Choose three corners of a patch, going round it. The copy slides along each side. Any "
        "patch will do if none is smaller."
      </Kind>
    </ul>
    <p>
      "Each find earns {points_per_answer} points, and the same one in another repeat earns "
      "nothing extra. A false mark costs nothing, but the page remembers it, and will try it on "
      "you again."
    </p>
    <h3>"Keys"</h3>
    <p class="muted">"On the board, the arrow keys move from pin to pin, and Enter chooses one."</p>
    <div class="keys"><shortcuts.Sheet commands={commands.available}/></div>
  </LeafDialog>
}

view Kind(tool: Tool, title: Str, children: view()) {
  <li><Sign tool={tool}/><h3>{title}</h3><p>children()</p></li>
}
