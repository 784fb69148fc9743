// The lemmas that show that no slip is shut out of the near misses.
import ./choosing { all_slips, next_lesson }
import ./notebook { Notebook }
import ./round { Round }
import ./skill { Slip }

// Whether the other slip has waited at least as long as this one.
spec fn is_ahead(notebook: Notebook, other: Slip, slip: Slip) -> Bool {
  other != slip and notebook.slips_drilled_since(other) >= notebook.slips_drilled_since(slip)
}

// The most patterns that it can take to reach this slip's near miss. Every third is a second near
// miss in a row, and goes to this slip or to one that has waited as long.
spec fn patterns_until(notebook: Notebook, slip: Slip) -> Int {
  3 * all_slips.count(other => is_ahead(notebook, other, slip))
    + match notebook.near_misses_in_a_row {
      0 => 2
      1 => 1
      else => 3
    }
}

proof fn each_pattern_brings_it_nearer(
  slip: Slip,
  earlier: Notebook,
  later: Notebook,
  round: Round,
) {
  require earlier.urgency(slip) > 0 and next_lesson(earlier) != :near_miss(slip)
  require later.has_learned(earlier, next_lesson(earlier), round)
  claim patterns_until(later, slip) < patterns_until(earlier, slip)

  // The slip that's chosen is no longer ahead of this one, and no other changes sides.
  if next_lesson(earlier) is :near_miss(chosen) {
    at = all_slips.find(chosen) else 0
    count_differs_at(
      all_slips,
      at,
      other => is_ahead(later, other, slip),
      other => is_ahead(earlier, other, slip),
    )
  }
}

// These are her notebooks before and after each of some rounds, none of which begins clear of the
// slip.
spec fn lasts(slip: Slip, notebooks: [Notebook], rounds: [Round]) -> Bool {
  notebooks.size == rounds.size + 1 and every i in 0..rounds.size {
    notebooks[i].urgency(slip) > 0
      and notebooks[i + 1].has_learned(notebooks[i], next_lesson(notebooks[i]), rounds[i])
  }
}

proof fn comes_in_time(slip: Slip, notebooks: [Notebook], rounds: [Round], from: Int) {
  require lasts(slip, notebooks, rounds) and 0 <= from <= rounds.size
  require patterns_until(notebooks[from], slip) <= rounds.size - from
  claim any i in 0..rounds.size { next_lesson(notebooks[i]) == :near_miss(slip) }
  decreases rounds.size - from

  if next_lesson(notebooks[from]) != :near_miss(slip) {
    each_pattern_brings_it_nearer(slip, notebooks[from], notebooks[from + 1], rounds[from])
    comes_in_time(slip, notebooks, rounds, from + 1)
  }
}

// However she does on each of 60 patterns in a row, a slip that she still has gets one of them.
pub proof fn no_slip_is_shut_out(slip: Slip, notebooks: [Notebook], rounds: [Round]) {
  require rounds.size == 60 and lasts(slip, notebooks, rounds)
  claim any i in 0..rounds.size { next_lesson(notebooks[i]) == :near_miss(slip) }

  comes_in_time(slip, notebooks, rounds, 0)
}
