// Lists of marks, any of which can be picked to see it tested.
import ../rules/grid { Slope }
import ../rules/mark { Mark }
import ../rules/round { Attempt }
import ../rules/skill { skill_for }
import ../state/hand
import ../state/trial
import ./sign { Sign, Slant }
import ./wording

pub view AttemptList(attempts: List<Attempt>) {
  <section class="attempts">
    <h3>"Your marks"</h3>
    <ul>
      for i, attempt in attempts key i {
        <li class="is-{attempt.verdict.name}">
          <Chip mark={attempt.mark}>
            <b>
              if attempt.verdict == :wrong { " false" } else { " +{attempt.points}" }
            </b>
          </Chip>
        </li>
      }
    </ul>
  </section>
}

pub view MissedList(marks: List<Mark>) {
  <section class="missed">
    <h3>"Missed: pick one to see it tested"</h3>
    <ul>
      for i, mark in marks.sorted_by(mark => Int(skill_for(mark))) key i {
        <li class="is-wrong"><Chip mark={mark}></Chip></li>
      }
    </ul>
  </section>
}

view Chip(mark: Mark, children: view()) {
  slope: Slope? = if mark is :mirror(_, line) | :glide(_, line, _) { line } else { none }

  <button
    aria-pressed={trial.tested_mark == mark}
    title={slope.map(wording.slant)}
    on.click={
      hand.drop_pins()
      trial.review(mark)
    }
  >
    if slope is some(slant) {
      <Slant slope={slant} is_dashed={mark is :glide(..)}/>
    } else {
      <Sign tool={wording.tool_for(mark)}/>
    }
    {skill_for(mark).label}
    children()
  </button>
}
