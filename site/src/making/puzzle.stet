// The pattern for a lesson. A plan always gives the same one, so only plans need saving.
import json { Json }
import random { Rng }
import ../rules/lesson { Lesson }
import ../rules/near_miss { Gains, NearMiss }
import ../rules/pattern { Pattern }
import ../rules/skill { Way, Slip, skill_for }
import ../rules/wallpaper { Wallpaper }
import ./maker
import ./recipe { recipes }
import ./spoiler

// A change in how patterns are made begins a new edition, and saved plans keep to their own. In the
// first, a near miss could gain one mirror as it lost another, and in the second, a glide.
pub const newest_edition = 3

pub data Plan { lesson: Lesson, seed: u32, edition: u8 = 1 }
pub Plan is Json

pub fn Plan.new(lesson: Lesson, seed: u32) -> Plan {
  Plan { lesson, seed, edition: newest_edition }
}

// A pattern that was begun before the third edition has no glides to find, and no tool for them.
pub fn Plan.counts_glides(self) -> Bool { @edition >= 3 }

table gains_in(edition: u8) -> Gains {
  1     => :anything
  0..=2 => :only_glides
  else  => :nothing
}

// What she's shown is one of the pair, and its twin is the other.
pub data Trick { pair: NearMiss, way: Way }

// A symmetry that she misses is there to be found, and one that she imagines only seems to be.
pub fn Trick.shown(self) -> read Pattern {
  if @way == :missed { @pair.whole } else { @pair.spoiled }
}

pub fn Trick.twin(self) -> read Pattern {
  if @way == :missed { @pair.spoiled } else { @pair.whole }
}

pub proof fn tricks_go_the_right_way(trick: Trick) {
  claim trick.pair.mark.is_right(trick.shown()) == (trick.way == :missed)
  claim trick.pair.mark.is_right(trick.twin()) == (trick.way == :imagined)
}

pub data Puzzle { design_name: Text, pattern: Pattern, trick: Trick? = none }

pub fn make(plan: Plan) -> Puzzle {
  // A near miss is for the lesson's own skill and slip, and the board gets the right one of its
  // pair.
  claim if result.trick is some(trick) {
    plan.lesson == :near_miss(Slip { skill: skill_for(trick.pair.mark), way: trick.way })
      and identical(result.pattern, trick.shown())
  }

  // The change only takes symmetry away, and never trades one for another.
  claim if plan.edition >= 2 and result.trick is some(trick) {
    trick.pair.gains_at_most(if plan.edition == 2 { :only_glides } else { :nothing })
  }

  var rng = random.new(plan.seed)
  match plan.lesson {
    :fresh(family) => fresh(family, edit rng)
    :near_miss(slip) => {
      // The search has never been seen to give up, but she'd still get a pattern if it did.
      found = spoiler.find(slip.skill, edit rng, may_gain: gains_in(plan.edition))
        else return fresh(:p4m, edit rng)
      trick = Trick { pair: found.pair, way: slip.way }
      Puzzle { design_name: found.design_name, pattern: trick.shown(), trick }
    }
  }
}

fn fresh(family: Wallpaper, edit rng: Rng) -> Puzzle {
  recipe = rng.choice(recipes.filter(recipe => recipe.wallpaper == family))
  panel = maker.make(recipe else panic("each family has a recipe"), edit rng)
  Puzzle { design_name: panel.design_name, pattern: panel.pattern }
}
