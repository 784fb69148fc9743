// What the verdict card says of the mark under test.
import ../rules/mark { Mark }
import ../rules/pattern { Pattern }
import ../rules/round { Attempt, Round }

// The outcome on her own pattern. A mark is repeated if she has just made it for a second time.
pub fn in_round(mark: Mark, round: Round, is_repeated: Bool) -> Attempt {
  claim (result.verdict != :wrong) == mark.is_true_of(round.survey.pattern)

  // A mark that she has made gets what `Round.submit` first gave it, and no other shows any points.
  claim if not is_repeated
      and round.attempts.first_where(attempt => attempt.mark == mark) is some(first) {
    result == first
  } else {
    result.points == 0
  }

  made = round.attempts.first_where(attempt => attempt.mark == mark)
    else return unscored(mark, round.survey.pattern)
  if is_repeated and made.verdict is :found | :partial {
    Attempt { mark, verdict: :known }
  } else {
    made
  }
}

// The outcome for a mark that she's only being shown.
pub fn unscored(mark: Mark, wall: Pattern) -> Attempt {
  claim (result.verdict != :wrong) == mark.is_true_of(wall) and result.points == 0

  Attempt { mark, verdict: if mark.is_right(wall) { :found } else { :wrong } }
}
