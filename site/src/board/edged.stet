// A bright line is lost on a shade such as rose, unless it has a dark edge.

// Its class sets the line's --tone and --width, and the --edge that shows on its two sides
// together.
pub view Edged(path: Str, children: view(), ...g) {
  <g ...>
    <path class="edge" d={path}/>
    <path class="line" d={path}/>
    children()
  </g>
}
