// The column beside the board.
import ../state/trial
import ../state/workshop
import ./chips { AttemptList }
import ./tools { Tools }
import ./verdict { VerdictCard }

pub view Panel() {
  <div class="panel">
    <header>
      <h2>{workshop.puzzle.design_name}</h2>
      <p class="points">{trial.settled.points().with_noun("point", "points")}</p>
    </header>
    <Tools/>
    if trial.current is some(tested) { <VerdictCard tested={tested}/> }
    if not trial.settled.attempts.is_empty() { <AttemptList attempts={trial.settled.attempts}/> }
  </div>
}
