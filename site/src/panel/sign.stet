import ../board/sketch { Tool }
import ../board/symbols
import ../making/vector { Vector }
import ../rules/grid { Slope }

// A small picture of a kind of mark.
pub view Sign(tool: Tool) {
  <svg viewBox="-12 -12 24 24" width="22" height="22" aria-hidden="true">
    match tool {
      :mirror => {
        <path d="M0 -11V11M4 -6L11 6H4Z" fill="none" stroke="currentColor" stroke-width="1.6"/>
        <path d="M-3.4 -8L-12 6.8H-3.4Z" fill="currentColor"/>
      }
      :glide => {
        <path
          d="M0 -11V11"
          fill="none"
          stroke="currentColor"
          stroke-width="1.6"
          stroke-dasharray="4 2"
        />
        <path d="M4 -9.5L10 -1H4Z" fill="none" stroke="currentColor" stroke-width="1.6"/>
        <path d="M-3.4 -0.5L-11.4 11H-3.4Z" fill="currentColor"/>
      }
      :turn(turn) => <path d={symbols.badge(turn, Vector {}, 0.047)} fill="currentColor"/>
      :repeat => {
        <path d="M-6 -9H11L6 9H-11Z" fill="none" stroke="currentColor" stroke-width="1.6"/>
        <path d="M-6 -9H2.5L0 0H-8.5Z" fill="currentColor"/>
      }
    }
  </svg>
}

// A small picture of a line, at the slant that it has on the board. A glide's is dashed.
pub view Slant(slope: Slope, is_dashed: Bool) {
  <svg viewBox="-12 -12 24 24" width="22" height="22" aria-hidden="true">
    <path
      d="M-11.5 0H11.5"
      transform="rotate({slope.degrees})"
      fill="none"
      stroke="currentColor"
      stroke-width="3"
      stroke-dasharray={if is_dashed { "5.6 3.1" } else { "none" }}
    />
  </svg>
}
