// The card that gives away a near miss, once she has finished it.
import ../making/puzzle { Trick }
import ../rules/shades { Palette }
import ../rules/skill { Skill, Way, Slip, skill_for }
import ../rules/tally { Showing }
import ../state/glazes
import ../state/trial
import ../state/workshop

pub view TrickCard(trick: Trick) {
  live skill = skill_for(trick.pair.mark)
  live showing = tally.showing(Slip { skill: @skill, way: trick.way }, workshop.round)
  live takes_glides = workshop.counts_glides and @skill != :glide and trick.pair.takes_glides()
  live is_testing = trial.tested_mark == trick.pair.mark

  <div class="note trick">
    <h3>{headline(trick.way, @showing)}</h3>
    <p>"{effect(trick.way, @skill)} {difference(trick, glazes.palette)}"</p>
    if @takes_glides { <p>{side_effect(trick.way)}</p> }
    if trick.way == :imagined and @showing == :untested {
      <p>"With no points here, the slip stays until you score on such a pattern."</p>
    }
    <div class="segmented" role="group" aria-label="Compare">
      <button
        aria-pressed={@is_testing and not trial.shows_twin}
        on.click={trial.review(trick.pair.mark)}
      >
        "Test it here"
      </button>
      <button
        aria-pressed={trial.shows_twin}
        on.click={trial.review(trick.pair.mark, on_twin: true)}
      >
        "Test it on the twin"
      </button>
    </div>
  </div>
}

table headline(way: Way, showing: Showing) -> Str {
  :missed   | :slipped  => "It slipped past you again"
  :missed   | :passed   => "This time you saw it"
  :imagined | :slipped  => "You imagined it again"
  :imagined | :passed   => "You weren't fooled"
  _         | :untested => "This showed nothing"
}

table effect(way: Way, skill: Skill) -> Text {
  :missed   | :repeat => "You had missed the smallest repeat, so the circled piece creates a smaller one."
  :missed   | :glide  => "You had missed a glide, so the circled piece creates all the glides here."
  :imagined | :glide  => "You had imagined a glide, so the circled piece destroys all the glides."
  :missed   | _       => "You had missed {skill.one}, so the circled piece creates one."
  :imagined | _       => "You had imagined {skill.one}, so the circled piece destroys one."
}

table side_effect(way: Way) -> Str {
  :missed   => "It creates glides too, which the twin doesn't have."
  :imagined => "It destroys glides too, which the twin still has."
}

fn difference(trick: Trick, palette: Palette) -> Text {
  here = trick.shown().piece_at(trick.pair.spot) else panic("the changed piece is in both")
  there = trick.twin().piece_at(trick.pair.spot) else panic("the changed piece is in both")
  if here.glaze != there.glaze {
    (shade, twin_shade) = (palette.shade(here.glaze), palette.shade(there.glaze))
    return "It's {shade.name} here, and {twin_shade.name} in the twin."
  }

  if here.inlay.is_empty() { return "It's plain here, and has an inlay in the twin." }
  if there.inlay.is_empty() { return "It has an inlay here, and is plain in the twin." }
  "It has a different inlay in the twin."
}
