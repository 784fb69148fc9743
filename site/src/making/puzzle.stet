// The pattern for a lesson. A plan always gives the same one, so only plans need saving.
import random { Rng }
import ../rules/near_miss { NearMiss }
import ../rules/pattern { Pattern }
import ../rules/skill { Way, Slip, skill_for }
import ../rules/wallpaper { Wallpaper }
import ./maker
import ./plan { Plan }
import ./recipe { recipes }
import ./spoiler

// What she's shown is one of the pair, and its twin is the other.
pub data Trick { pair: NearMiss, way: Way }

// A symmetry that she misses is there to be found, and one that she imagines only seems to be.
pub fn Trick.shown(self) -> read Pattern {
  if @way == :missed { @pair.whole } else { @pair.spoiled }
}

pub fn Trick.twin(self) -> read Pattern {
  if @way == :missed { @pair.spoiled } else { @pair.whole }
}

pub proof fn tricks_go_the_right_way(trick: Trick) {
  claim trick.pair.mark.is_right(trick.shown()) == (trick.way == :missed)
  claim trick.pair.mark.is_right(trick.twin()) == (trick.way == :imagined)
}

pub data Puzzle { design_name: Text, pattern: Pattern, trick: Trick? = none }

pub fn make(plan: Plan) -> Puzzle {
  // A near miss is for the lesson's own skill and slip, and the board gets the right one of its
  // pair.
  claim if result.trick is some(trick) {
    plan.lesson == :near_miss(Slip { skill: skill_for(trick.pair.mark), way: trick.way })
      and identical(result.pattern, trick.shown())
  }

  // The change only takes symmetry away, and never trades one for another.
  claim if plan.edition >= 2 and result.trick is some(trick) {
    trick.pair.gains_at_most(if plan.edition == 2 { :only_glides } else { :nothing })
  }

  var rng = random.new(plan.seed)
  match plan.lesson {
    :fresh(family) => fresh(family, edit rng)
    :near_miss(slip) => {
      // The search has never been seen to give up, but she'd still get a pattern if it did.
      found = spoiler.find(slip.skill, edit rng, may_gain: plan.may_gain())
        else return fresh(:p4m, edit rng)
      trick = Trick { pair: found.pair, way: slip.way }
      Puzzle { design_name: found.design_name, pattern: trick.shown(), trick }
    }
  }
}

fn fresh(family: Wallpaper, edit rng: Rng) -> Puzzle {
  recipe = rng.choice(recipes.filter(recipe => recipe.wallpaper == family))
  glazed = maker.make(recipe else panic("each family has a recipe"), edit rng)
  Puzzle { design_name: glazed.design_name, pattern: glazed.pattern }
}
