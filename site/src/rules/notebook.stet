// What the page has learned about the apprentice's eye, and what it sets her next.
import json { Json }
import ./round { Round }
import ./skill { Skill, Way, Slip, skill_for }
import ./wallpaper { Wallpaper }

// However often she has slipped, a few good patterns are enough to clear it.
const most_urgent = 6

// A false sighting would waste more tile than a miss, so it's dealt with sooner.
const miss_weight = 2
const false_sighting_weight = 3

const most_near_misses_in_a_row = 2

const all_slips: List<Slip> = Way.all.flat_map(way => Skill.all.map(skill => Slip { skill, way }))

// The order in which new patterns come, from the plainest symmetries to the best hidden.
const course: List<Wallpaper> = [
  :p4m, :p4, :p6m, :pmm, :p6, :cmm, :p3m1, :pm, :p2, :p31m, :p4g, :cm, :p3, :pmg, :pgg, :p1, :pg,
]

pub type Lesson = fresh(Wallpaper) | near_miss(Slip)
pub Lesson is Json

type Urgency = Int where 0 <= it <= most_urgent

pub data Tally {
  found: u32 = 0,
  missed: u32 = 0,
  imagined: u32 = 0,
  miss_urgency: Urgency = 0,
  false_sighting_urgency: Urgency = 0,
}

pub Tally is Json

// `fresh_count` is how many new patterns she has had since the course last began. `drilled` has the
// slips that have had a near miss, the latest first. One that's cleared stays there, or else making
// it again would jump the queue.
pub type Notebook {
  tallies: Map<Skill, Tally> = Map(),
  fresh_count: u32 = 0,
  near_misses_in_a_row: u32 = 0,
  drilled: List<Slip> = [],
}

pub Notebook is Json

pub fn Notebook.new() -> Notebook { Notebook {} }

pub fn Notebook.tally(self, skill: Skill) -> Tally { @tallies.get(skill) else Tally {} }

// It's zero for a slip that she hasn't made, or has since got over.
pub fn Notebook.urgency(self, slip: Slip) -> Int {
  tally = @tally(slip.skill)
  if slip.way == :missed { tally.miss_urgency } else { tally.false_sighting_urgency }
}

// It's greater the further back a slip's last near miss is, and greatest if it never had one.
fn Notebook.wait(self, slip: Slip) -> Int { @drilled.find(slip) else @drilled.size }

// Whether she made this slip in the round.
spec fn is_made(slip: Slip, round: Round) -> Bool {
  match slip.way {
    :missed => any answer in round.missed() { skill_for(answer) == slip.skill }
    :imagined => any attempt in round.attempts {
      attempt.verdict == :wrong and skill_for(attempt.mark) == slip.skill
    }
  }
}

// Whether the round gave her the chance to show that she's over this slip.
spec fn is_tested(slip: Slip, lesson: Lesson, round: Round) -> Bool {
  match slip.way {
    :missed => any answer in round.survey.answers { skill_for(answer) == slip.skill }
    :imagined => lesson == :near_miss(slip) and round.points() > 0
  }
}

// What her round on a near miss has shown about the slip that it was made for.
pub type Showing = slipped | passed | untested

pub fn showing(slip: Slip, round: Round) -> Showing {
  claim (result == :slipped) == is_made(slip, round)
  claim (result == :passed)
    == (not is_made(slip, round) and is_tested(slip, :near_miss(slip), round))

  slips = if slip.way == :missed { round.missed() } else { round.false_sightings() }
  if slips.any(mark => skill_for(mark) == slip.skill) { return :slipped }
  was_tested = match slip.way {
    :missed => round.survey.answers.any(answer => skill_for(answer) == slip.skill)
    :imagined => round.points() > 0
  }

  if was_tested { :passed } else { :untested }
}

// Each kind of symmetry has learned from the round once, in the way that `Tally.after` claims. A
// new pattern has taken the course a step on, and ended a run of near misses. A near miss has sent
// its slip to the back of the queue.
pub spec fn Notebook.has_learned(self, earlier: Notebook, lesson: Lesson, round: Round) -> Bool {
  (every skill: Skill {
    @tally(skill) == earlier.tally(skill).after(skill, lesson, round)
  })
    and match lesson {
      :fresh(_) => @fresh_count == (earlier.fresh_count + 1) % course.size
        and @near_misses_in_a_row == 0
        and @drilled == earlier.drilled
      :near_miss(slip) => @fresh_count == earlier.fresh_count
        and @near_misses_in_a_row == capped(earlier.near_misses_in_a_row + 1)
        and @has_sent_back(earlier, slip)
    }
}

// This slip has now waited less than any other, and the rest have kept their order.
spec fn Notebook.has_sent_back(self, earlier: Notebook, slip: Slip) -> Bool {
  (every other: Slip { other == slip or @wait(other) > @wait(slip) }) and every one: Slip {
    every other: Slip {
      if one != slip and other != slip {
        (@wait(one) < @wait(other)) == (earlier.wait(one) < earlier.wait(other))
      }
    }
  }
}

pub fn Notebook.learn(edit self, lesson: Lesson, round: Round) {
  claim @has_learned(old self, lesson, round)

  // A slip never goes unnoticed, and she's never blamed for one that she didn't make.
  claim every slip: Slip {
    if is_made(slip, round) {
      @urgency(slip) > 0
    } else {
      @urgency(slip) <= (old self).urgency(slip)
    }
  }

  // A near miss does to its slip what she's told that it has.
  claim if lesson is :near_miss(slip) and (old self).urgency(slip) > 0 {
    match showing(slip, round) {
      :passed => @urgency(slip) < (old self).urgency(slip)
      :untested => @urgency(slip) == (old self).urgency(slip)
      :slipped => @urgency(slip) >= (old self).urgency(slip)
    }
  }

  @count(lesson, round)
  if lesson is :near_miss(slip) {
    @near_misses_in_a_row = @near_misses_in_a_row.saturating_add(1)
    @send_back(slip)
  } else {
    @fresh_count = u32((Int(@fresh_count) + 1) % course.size)
    @near_misses_in_a_row = 0
  }
}

fn Notebook.count(edit self, lesson: Lesson, round: Round) {
  claim every skill: Skill {
    @tally(skill) == (old self).tally(skill).after(skill, lesson, round)
  }

  claim identical(self, Notebook { ..old self, tallies: @tallies })

  for skill in Skill.all { @tallies[skill] = @tally(skill).after(skill, lesson, round) }
}

fn Notebook.send_back(edit self, slip: Slip) {
  claim @has_sent_back(old self, slip)
  claim identical(self, Notebook { ..old self, drilled: @drilled })

  if @drilled.find(slip) is some(place) { _ = @drilled.remove(place) }
  @drilled.insert(0, slip)
}

spec fn capped(count: Int) -> Int { min(count, u32.max_value()) }

fn Tally.after(self, skill: Skill, lesson: Lesson, round: Round) -> Tally {
  spec miss = Slip { skill, way: :missed }
  spec sighting = Slip { skill, way: :imagined }
  spec answer_count = round.survey.answers.count(answer => skill_for(answer) == skill)
  spec miss_count = round.missed().count(answer => skill_for(answer) == skill)
  spec sighting_count = round.false_sightings().count(mark => skill_for(mark) == skill)

  // Each answer of this kind is counted as found or as missed, and each false claim as imagined.
  claim result.found == capped(@found + answer_count - miss_count)
  claim result.missed == capped(@missed + miss_count)
  claim result.imagined == capped(@imagined + sighting_count)

  // A slip grows more urgent when she makes it, and less only when she passes a test of it.
  claim result.miss_urgency
    == if is_made(miss, round) {
      min(@miss_urgency + miss_weight, most_urgent)
    } else if is_tested(miss, lesson, round) {
      max(@miss_urgency - miss_weight, 0)
    } else {
      @miss_urgency
    }

  claim result.false_sighting_urgency
    == if is_made(sighting, round) {
      min(@false_sighting_urgency + false_sighting_weight, most_urgent)
    } else if is_tested(sighting, lesson, round) {
      max(@false_sighting_urgency - false_sighting_weight, 0)
    } else {
      @false_sighting_urgency
    }

  present = round.survey.answers.count(answer => skill_for(answer) == skill)
  missed = round.missed().count(answer => skill_for(answer) == skill)
  imagined = round.false_sightings().count(mark => skill_for(mark) == skill)

  // Walking past a trap shows nothing unless she was looking.
  was_tempted = lesson == :near_miss(Slip { skill, way: :imagined }) and round.points() > 0
  Tally {
    found: @found.saturating_add(u32(present - missed)),
    missed: @missed.saturating_add(u32(missed)),
    imagined: @imagined.saturating_add(u32(imagined)),
    miss_urgency: adjust(@miss_urgency, miss_weight, missed > 0, present > 0),
    false_sighting_urgency: adjust(
      @false_sighting_urgency,
      false_sighting_weight,
      imagined > 0,
      was_tempted,
    ),
  }
}

fn adjust(urgency: Urgency, weight: Int, has_slipped: Bool, was_tested: Bool) -> Urgency {
  if has_slipped { return min(urgency + weight, most_urgent) }
  if was_tested { max(urgency - weight, 0) } else { urgency }
}

pub fn Notebook.next_lesson(self) -> Lesson {
  // A near miss is always for a slip that she has made, and no other such slip comes before it.
  claim if result is :near_miss(chosen) {
    @urgency(chosen) > 0
      and every other: Slip { @urgency(other) == 0 or not @comes_before(other, chosen) }
  }

  // She gets a new pattern exactly when there's nothing to work on, or she's due a change.
  claim (result is :fresh(_))
    == (@near_misses_in_a_row >= 2 or every slip: Slip { @urgency(slip) == 0 })

  if @near_misses_in_a_row < most_near_misses_in_a_row {
    slips = all_slips.filter(slip => @urgency(slip) > 0)
    if slips.min_by(slip => @rank(slip)) is some(chosen) {
      prove every other in slips { not @comes_before(other, chosen) }
      return :near_miss(chosen)
    }
  }

  :fresh(course[Int(@fresh_count) % course.size])
}

// The first near miss after a new pattern goes by urgency and then waiting, and the second by
// waiting and then urgency. The lowest rank comes first.
fn Notebook.rank(self, slip: Slip) -> (Int, Int, Bool, Int) {
  (urgency, wait) = (@urgency(slip), @wait(slip))
  (first, second) = if @near_misses_in_a_row == 0 { (urgency, wait) } else { (wait, urgency) }
  (-first, -second, slip.way == :missed, Int(slip.skill))
}

// Rule 4's order, which `rank` has to follow.
spec fn Notebook.comes_before(self, one: Slip, other: Slip) -> Bool {
  if @urgency(one) != @urgency(other)
      and (@near_misses_in_a_row == 0 or @wait(one) == @wait(other)) {
    return @urgency(one) > @urgency(other)
  }

  if @wait(one) != @wait(other) { return @wait(one) > @wait(other) }
  if one.way != other.way { one.way == :imagined } else { Int(one.skill) < Int(other.skill) }
}

spec fn Notebook.is_ahead(self, other: Slip, slip: Slip) -> Bool {
  other != slip and @wait(other) >= @wait(slip)
}

// The most patterns that it can take to reach this slip's near miss. Every third is a second near
// miss in a row, and goes to this slip or to one that has waited as long.
spec fn Notebook.patterns_until(self, slip: Slip) -> Int {
  3 * all_slips.count(other => @is_ahead(other, slip)) + match @near_misses_in_a_row {
    0 => 2
    1 => 1
    else => 3
  }
}

proof fn each_pattern_brings_it_nearer(
  slip: Slip,
  earlier: Notebook,
  later: Notebook,
  round: Round,
) {
  require earlier.urgency(slip) > 0 and earlier.next_lesson() != :near_miss(slip)
  require later.has_learned(earlier, earlier.next_lesson(), round)
  claim later.patterns_until(slip) < earlier.patterns_until(slip)

  // The slip that's chosen is no longer ahead of this one, and no other changes sides.
  if earlier.next_lesson() is :near_miss(chosen) {
    at = all_slips.find(chosen) else 0
    count_differs_at(
      all_slips,
      at,
      other => later.is_ahead(other, slip),
      other => earlier.is_ahead(other, slip),
    )
  }
}

// These are her notebooks before and after each of some rounds, none of which begins clear of the
// slip.
spec fn lasts(slip: Slip, notebooks: [Notebook], rounds: [Round]) -> Bool {
  notebooks.size == rounds.size + 1 and every i in 0..rounds.size {
    notebooks[i].urgency(slip) > 0
      and notebooks[i + 1].has_learned(notebooks[i], notebooks[i].next_lesson(), rounds[i])
  }
}

proof fn comes_in_time(slip: Slip, notebooks: [Notebook], rounds: [Round], from: Int) {
  require lasts(slip, notebooks, rounds) and 0 <= from <= rounds.size
  require notebooks[from].patterns_until(slip) <= rounds.size - from
  claim any i in 0..rounds.size { notebooks[i].next_lesson() == :near_miss(slip) }
  decreases rounds.size - from

  if notebooks[from].next_lesson() != :near_miss(slip) {
    each_pattern_brings_it_nearer(slip, notebooks[from], notebooks[from + 1], rounds[from])
    comes_in_time(slip, notebooks, rounds, from + 1)
  }
}

// However she does on each of 60 patterns in a row, a slip that she still has gets one of them.
pub proof fn no_slip_is_shut_out(slip: Slip, notebooks: [Notebook], rounds: [Round]) {
  require rounds.size == 60 and lasts(slip, notebooks, rounds)
  claim any i in 0..rounds.size { notebooks[i].next_lesson() == :near_miss(slip) }

  comes_in_time(slip, notebooks, rounds, 0)
}
