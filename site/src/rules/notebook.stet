// What the page has learned about the apprentice's eye, from the patterns that she has finished.
import json { Json }
import ./lesson { Lesson, course }
import ./round { Round }
import ./skill { Skill, Slip }
import ./tally { Tally, capped, is_made, showing }

// `fresh_count` is how many new patterns she has had since the course last began. `drilled` has the
// slips that have had a near miss, the latest first. One that's cleared stays there, or else making
// it again would jump the queue.
pub type Notebook {
  tallies: Map<Skill, Tally> = Map(),
  pub readonly fresh_count: u32 = 0,
  pub readonly near_misses_in_a_row: u32 = 0,
  drilled: List<Slip> = [],
}

pub Notebook is Json

pub fn Notebook.new() -> Notebook { Notebook {} }

pub fn Notebook.tally(self, skill: Skill) -> Tally { @tallies.get(skill) else Tally {} }

// It's zero for a slip that she hasn't made, or has since got over.
pub fn Notebook.urgency(self, slip: Slip) -> Int {
  tally = @tally(slip.skill)
  if slip.way == :missed { tally.miss_urgency } else { tally.false_sighting_urgency }
}

// How long a slip has waited: the number of others that have had a near miss since its last, or at
// all if it never had one.
pub fn Notebook.slips_drilled_since(self, slip: Slip) -> Int {
  @drilled.find(slip) else @drilled.size
}

// Each kind of symmetry has learned from the round once, in the way that `Tally.after` claims. A
// new pattern has taken the course a step on, and ended a run of near misses. A near miss has sent
// its slip to the back of the queue.
pub spec fn Notebook.has_learned(self, earlier: Notebook, lesson: Lesson, round: Round) -> Bool {
  (every skill: Skill {
    @tally(skill) == earlier.tally(skill).after(skill, lesson, round)
  })
    and match lesson {
      :fresh(_) => @fresh_count == (earlier.fresh_count + 1) % course.size
        and @near_misses_in_a_row == 0
        and @drilled == earlier.drilled
      :near_miss(slip) => @fresh_count == earlier.fresh_count
        and @near_misses_in_a_row == capped(earlier.near_misses_in_a_row + 1)
        and @has_sent_back(earlier, slip)
    }
}

// This slip has now waited less than any other, and the rest have kept their order.
spec fn Notebook.has_sent_back(self, earlier: Notebook, slip: Slip) -> Bool {
  (every other: Slip {
    other == slip or @slips_drilled_since(other) > @slips_drilled_since(slip)
  })
    and every one: Slip {
      every other: Slip {
        if one != slip and other != slip {
          (@slips_drilled_since(one) < @slips_drilled_since(other))
            == (earlier.slips_drilled_since(one) < earlier.slips_drilled_since(other))
        }
      }
    }
}

pub fn Notebook.learn(edit self, lesson: Lesson, round: Round) {
  claim @has_learned(old self, lesson, round)

  // A slip never goes unnoticed, and she's never blamed for one that she didn't make.
  claim every slip: Slip {
    if is_made(slip, round) {
      @urgency(slip) > 0
    } else {
      @urgency(slip) <= (old self).urgency(slip)
    }
  }

  // A near miss does to its slip what she's told that it has.
  claim if lesson is :near_miss(slip) and (old self).urgency(slip) > 0 {
    match showing(slip, round) {
      :passed => @urgency(slip) < (old self).urgency(slip)
      :untested => @urgency(slip) == (old self).urgency(slip)
      :slipped => @urgency(slip) >= (old self).urgency(slip)
    }
  }

  @update_tallies(lesson, round)
  if lesson is :near_miss(slip) {
    @near_misses_in_a_row = @near_misses_in_a_row.saturating_add(1)
    @send_back(slip)
  } else {
    @fresh_count = u32((Int(@fresh_count) + 1) % course.size)
    @near_misses_in_a_row = 0
  }
}

fn Notebook.update_tallies(edit self, lesson: Lesson, round: Round) {
  claim every skill: Skill {
    @tally(skill) == (old self).tally(skill).after(skill, lesson, round)
  }

  claim identical(self, Notebook { ..old self, tallies: @tallies })

  for skill in Skill.all { @tallies[skill] = @tally(skill).after(skill, lesson, round) }
}

fn Notebook.send_back(edit self, slip: Slip) {
  claim @has_sent_back(old self, slip)
  claim identical(self, Notebook { ..old self, drilled: @drilled })

  if @drilled.find(slip) is some(place) { _ = @drilled.remove(place) }
  @drilled.insert(0, slip)
}
