// The column beside the board.
import icons { Icon }
import widgets/dialog
import ../rules/choosing { next_lesson }
import ../rules/wallpaper
import ../state/trial
import ../state/workshop
import ./chips { AttemptList, MissedList }
import ./spread_choice { SpreadChoice }
import ./tools { Tools }
import ./trick { TrickCard }
import ./verdict { RefusalCard, VerdictCard }
import ./wording

pub view Panel() {
  <div id="panel" class="panel">
    <Heading/>
    if workshop.is_finished {
      <h3 id="result" tabindex="-1">{wording.result(workshop.round)}</h3>
      <SpreadChoice/>
    } else {
      <Tools/>
    }
    <div id="notes" class="notes">
      if workshop.shows_loss { <LossNotice/> }
      if trial.current is some(tested) {
        <VerdictCard tested={tested}/>
      } else if trial.refused is some(tool) {
        <RefusalCard tool={tool}/>
      } else if workshop.is_finished {
        <Family/>
      } else {
        <Brief/>
      }
      if workshop.revealed_trick is some(trick) { <TrickCard trick={trick}/> }
      if workshop.is_finished and not workshop.round.missed().is_empty() {
        <MissedList marks={workshop.round.missed()}/>
      }
      if not trial.settled.attempts.is_empty() { <AttemptList attempts={trial.settled.attempts}/> }
    </div>
    if workshop.is_finished { <NextFooter/> } else { <FinishFooter key={workshop.number}/> }
  </div>
}

view Heading() {
  live points = trial.settled.points()

  <header>
    <div>
      <p class="eyebrow">
        "Pattern {workshop.number}"
        if workshop.puzzle.trick is not none { <strong>" · a near miss"</strong> }
      </p>
      <h2>{workshop.puzzle.design_name}</h2>
    </div>
    <p class="points">
      <b>{@points}</b>
      if workshop.is_finished { " of {workshop.round.most_points()}" }
      " points"
    </p>
  </header>
}

view LossNotice() {
  <div class="alert warning loss" role="alert">
    <span>"Your saved work couldn't be read, so you're beginning afresh."</span>
    <button
      class="ghost icon"
      aria-label="Dismiss"
      on.click={
        workshop.dismiss_loss()
        Window.focus("board")
      }
    >
      <Icon name={icons.x}/>
    </button>
  </div>
}

view Brief() {
  <div class="note brief">
    if workshop.puzzle.trick is none {
      <h3>"See it before you cut it"</h3>
      <p>
        "Mark every mirror line, "
        if workshop.counts_glides { "every glide, " }
        "every center of a turn, and the smallest patch that repeats. "
        "A transparent copy tests each one. Color counts as much as shape, and marking one "
        "repeat is enough."
      </p>
      if workshop.number == 1 {
        <p>
          <button on.click={trial.review(workshop.survey.answers[0])}>"Show me a mirror"</button>
        </p>
      }
    } else {
      <h3>"Look twice"</h3>
      <p>
        "This one was made from your own slips. A single piece in each repeat decides whether "
        "one kind of symmetry is there or not."
      </p>
    }
  </div>
}

view Family() {
  live family = wallpaper.classify(workshop.survey)

  <div class="note family">
    <h3>"Its family is {@family.name}"</h3>
    <p>{@family.summary}</p>
    <p class="muted">"Every pattern that repeats belongs to one of just 17 families."</p>
  </div>
}

view FinishFooter() {
  var shows_hint = false

  <footer>
    <p class="hint" role="status">
      if @shows_hint { {wording.remaining(trial.settled.missed())} }
    </p>
    <button class="ghost" aria-pressed={@shows_hint} on.click={@shows_hint = not @shows_hint}>
      "What's left?"
    </button>
    <button class="primary" on.click={await finish()}>"I've found them all"</button>
  </footer>
}

fn finish() {
  plan = workshop.plan
  if workshop.marks.is_empty() {
    detail = "Everything in it will count as missed."
    if not await dialog.confirm("Finish without a mark?", detail: detail, accept: "Finish") {
      return
    }
  }

  if workshop.plan != plan { return }
  workshop.finish()
  Window.focus("result")
}

view NextFooter() {
  live is_near_miss = next_lesson(workshop.notebook) is :near_miss(_)

  <footer>
    <p class="hint">
      if @is_near_miss { "The next is a near miss, made from your slips." }
    </p>
    <button
      class="primary"
      on.click={
        workshop.move_on()
        Window.focus("board")
      }
    >
      "Next pattern"
      <Icon name={icons.arrow_right}/>
    </button>
  </footer>
}
