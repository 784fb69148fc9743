// What the page says about a mark.
import ../board/sketch { Tool }
import ../board/tracing { Fault }
import ../rules/grid { Slope }
import ../rules/mark { Mark }
import ../rules/round { Round, Verdict }
import ../rules/shades { Palette }
import ../rules/skill { skill_for }

pub fn tool_for(mark: Mark) -> Tool {
  match mark {
    :mirror(..) => :mirror
    :glide(..) => :glide
    :turn(_, turn) => :turn(turn)
    :repeat(_) => :repeat
  }
}

pub fn slant(slope: Slope) -> Text {
  match slope.degrees {
    0 => "Level"
    90 => "Upright"
    1..=89 => "Falls {slope.degrees}° to the right"
    else => "Rises {180 - slope.degrees}° to the right"
  }
}

pub table moving(mark: Mark) -> Str {
  :mirror(..) => "Flipping the copy…"
  :glide(..)  => "Flipping and sliding the copy…"
  :turn(..)   => "Turning the copy…"
  :repeat(_)  => "Sliding the copy…"
}

pub table headline(verdict: Verdict, mark: Mark) -> Text {
  :wrong    | _          => "Not {skill_for(mark).one}"
  :known    | _          => "Right, but nothing new"
  :needless | _          => "Right, but it needs no slide"
  :partial  | :glide(..) => "It glides, but isn't the shortest"
  :partial  | :repeat(_) => "It repeats, but isn't the smallest"
  :partial  | _          => "Right, and there's more here"
  :found    | :repeat(_) => "The smallest repeat"
  :found    | _          => skill_for(mark).label
}

pub table praise(verdict: Verdict, mark: Mark) -> Str {
  :known    | :repeat(_)  => "You've already found a patch that's as small as this."
  :known    | :mirror(..) => "You've already marked this mirror, here or in another repeat."
  :known    | :glide(..)  => "You've already marked this glide or a shorter one, here or in another repeat."
  :known    | _           => "You've already marked this turn or a finer one, here or in another repeat."
  :needless | _           => "This line needs no slide, since the flip fits by itself. Only its mirror earns points."
  :partial  | :glide(..)  => "That slide fits, and so does a shorter one along the same line."
  :partial  | :repeat(_)  => "Both slides fit. A smaller patch would make the same pattern."
  :partial  | _           => "That turn fits, and so does a finer one around the same pin."
  _         | :repeat(_)  => "Both slides fit, and no smaller patch would do."
  _         | _           => "Every piece lands on one of the same shape and color."
}

pub fn complaint(fault: Fault, palette: Palette) -> Text {
  match fault {
    :off_grid => "One star by itself may turn that far, but the rows of stars don't line up."
    :shape => "The copy's pieces don't line up with the ones beneath."
    :color(above, below) => "The ringed pieces don't match. For one, "
      + "{palette.shade(above).name} lands on {palette.shade(below).name}."
    :detail(_) => "The inlays in the ringed pieces don't match. The copy's are drawn in dashes."
  }
}

pub table glide_note(has_tool: Bool) -> Str {
  true  => "It would fit if it also slid along the line. That's a glide, which the Glide tool marks."
  false => "It would fit if it also slid along the line. That's called a glide."
}

pub fn remaining(missed: [Mark]) -> Text {
  mirrors = missed.count(mark => mark is :mirror(..))
  glides = missed.count(mark => mark is :glide(..))
  turns = missed.count(mark => mark is :turn(..))
  var parts = List<Text>()
  if mirrors > 0 { parts.push(mirrors.with_noun("mirror", "mirrors")) }
  if glides > 0 { parts.push(glides.with_noun("glide", "glides")) }
  if turns > 0 { parts.push(turns.with_noun("turn", "turns")) }
  if missed.size > mirrors + glides + turns { parts.push("the smallest repeat") }

  last = parts.pop() else return "There's nothing left to find."
  if parts.is_empty() {
    "Still to find: {last}."
  } else {
    "Still to find: {parts.join(", ")} and {last}."
  }
}

pub fn result(round: Round) -> Text {
  if round.is_flawless() { return "A flawless eye" }
  total = round.survey.answers.size
  found = "You found {total - round.missed().size} of {total}"
  imagined = round.false_sightings().size
  if imagined == 0 { found } else { "{found}, and imagined {imagined}" }
}
