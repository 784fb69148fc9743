// The card that says how the copy landed.
import ../board/sketch { Tool }
import ../board/tracing
import ../rules/round { Attempt, Verdict }
import ../state/glazes
import ../state/trial { Trial }
import ../state/workshop
import ./outcome { in_round, unscored }
import ./wording

pub view VerdictCard(tested: Trial) {
  live outcome = outcome_of(tested)
  live needs_slide =
    trial.mismatch is not none and tracing.is_mirror_that_glides(tested.mark, trial.wall)
  live tone = if trial.has_landed { @outcome.verdict.name } else { "waiting" }

  <div class="note verdict is-{@tone}">
    <div role="status">
      if not trial.has_landed {
        <h3>{wording.moving(tested.mark)}</h3>
      } else {
        <h3>
          {wording.headline(@outcome.verdict, tested.mark)}
          if @outcome.points > 0 { <span>" +{@outcome.points}"</span> }
        </h3>
        <p>
          if trial.mismatch is some(mismatch) {
            {wording.complaint(mismatch.fault, glazes.palette)}
          } else {
            {wording.praise(@outcome.verdict, tested.mark)}
          }
          if @needs_slide { " {wording.glide_note(workshop.counts_glides)}" }
        </p>
      }
    </div>
    <label>
      "Move the copy"
      <input
        type="range"
        min="0"
        max="100"
        value={trial.progress.round()}
        on.input={trial.move_by_hand(value)}
      />
    </label>
  </div>
}

pub view RefusalCard(tool: Tool) {
  <div class="note verdict is-refused">
    <div role="alert">
      <h3>"No {if tool == :glide { "glide" } else { "mirror" }} runs that way"</h3>
      <p>"One star may fold along such a line, but the whole wall can't. Nothing was marked."</p>
    </div>
  </div>
}

fn outcome_of(tested: Trial) -> Attempt {
  if trial.shows_twin { return unscored(tested.mark, trial.wall) }
  in_round(tested.mark, workshop.round, tested.occasion == :repeated)
}
