import ../rules/mark { Mark }
import ../rules/point { cell, point }
import ../rules/skill { Skill, Slip, skill_for }
import ../rules/survey { Survey }
import ./plan { newest_edition }

fn count(pattern: Pattern, skill: Skill) -> Int {
  Survey(pattern).answers.count(answer => skill_for(answer) == skill)
}

test "a plan always gives the same pattern" {
  plan = Plan.of_edition(1, :near_miss(Slip { skill: :half_turn, way: :missed }), 7)
  expect make(plan) == make(plan) and make(plan) != make(Plan.of_edition(1, plan.lesson, 8))
}

test "what she misses is there to find, and what she imagines has gone" {
  skill = Skill.all[each(0..Skill.all.size)]
  for seed in 0..3 {
    for way in Way.all {
      puzzle = make(Plan.of_edition(1, :near_miss(Slip { skill, way }), u32(seed)))
      trick = puzzle.trick else panic("this is a near miss")
      expect skill_for(trick.pair.mark) == skill
      expect trick.pair.mark.is_right(puzzle.pattern) == (way == :missed)
      if skill != :repeat {
        expect count(trick.pair.spoiled, skill) < count(trick.pair.whole, skill)
      }
    }
  }
}

test "a near miss loses all of its kind of mirror, glide or turn, from any seed" (
  skill: Skill,
  seed: u32,
) {
  set_time_limit(120s)
  plan = Plan.newest(:near_miss(Slip { skill, way: :imagined }), seed)
  trick = make(plan).trick else panic("the search gave up")
  expect count(trick.pair.whole, skill) > 0
  expect count(trick.pair.spoiled, skill) == if skill == :repeat { 1 } else { 0 }
}

// The right glides through the pins near the middle, by up to a block either way.
fn right_glides(pattern: Pattern) -> List<Mark> {
  var glides = List<Mark>()
  for corner in [point(0, 0), point(cell, 0), point(0, cell), point(-cell, 0), point(0, -cell)] {
    for pin in pattern.grid.pins() {
      for slope in pattern.grid.slopes() {
        for halves in 1..=6 {
          glides.push(:glide(corner.plus(pin), slope, halves * cell / 2))
        }
      }
    }
  }

  glides.filter(glide => glide.is_right(pattern))
}

fn glides_to_find(pattern: Pattern) -> List<Mark> {
  right_glides(pattern).filter(glide => not glide.needs_no_slide(pattern))
}

fn pair_for(skill: Skill, seed: u32, edition: u8 = newest_edition) -> NearMiss {
  plan = Plan.of_edition(edition, :near_miss(Slip { skill, way: :missed }), seed)
  make(plan).trick?.pair else panic("the search gave up")
}

test "a near miss never gains a glide, and knows when it takes one" (skill: Skill, seed: u32) {
  set_time_limit(120s)
  pair = pair_for(skill, seed)
  (before, after) = (glides_to_find(pair.whole), glides_to_find(pair.spoiled))
  expect after.all(glide => before.has(glide))
  expect pair.takes_glides() == (after.size < before.size)
}

test "a near miss for glides takes them all, and leaves every other answer as it was" (seed: u32) {
  set_time_limit(120s)
  pair = pair_for(:glide, seed)
  expect not glides_to_find(pair.whole).is_empty() and right_glides(pair.spoiled).is_empty()
  expect Survey(pair.whole).answers.filter(answer => answer is not :glide(..))
    == Survey(pair.spoiled).answers
}
