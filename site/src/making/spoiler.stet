// Searches for a near miss. It only proposes changes, and the checks in near_miss decide.
import random { Rng }
import ../rules/motion { slide }
import ../rules/near_miss { Gains, NearMiss }
import ../rules/pattern { Pattern }
import ../rules/piece { Piece }
import ../rules/point { Point }
import ../rules/skill { Skill, skill_for }
import ../rules/survey { Survey }
import ../rules/wallpaper { Wallpaper }
import ./inlay
import ./maker { Glazed }
import ./recipe { Recipe, recipes }

const most_patterns = 200
const most_changes = 24

pub data Found { design_name: Text, pair: NearMiss }

// A new piece for one spot.
data Change { spot: Point, piece: Piece }

pub fn find(skill: Skill, edit rng: Rng, may_gain: Gains = :nothing) -> Found? {
  claim if result is some(found) {
    skill_for(found.pair.mark) == skill and found.pair.gains_at_most(may_gain)
  }

  suitable = recipes.filter(recipe => suits(recipe, skill))
  for _ in 0..most_patterns {
    glazed = maker.make(try rng.choice(suitable), edit rng)
    if spoil(glazed, skill, edit rng) is some(pair) and pair.keeps_within(may_gain) {
      return Found { design_name: glazed.design_name, pair }
    }
  }

  none
}

// These are the families that can lose this kind of symmetry and keep the rest.
table families_for(skill: Skill) -> List<Wallpaper> {
  :upright_mirror or :level_mirror => [:pm, :cm, :pmg]
  :diagonal_mirror                 => [:pm, :cm, :pmg, :pmm, :cmm]
  :slanted_mirror                  => [:cm]
  :half_turn                       => [:p2, :pmg]
  :third_turn                      => [:p3]
  :quarter_turn                    => [:p4, :p4g]
  :sixth_turn                      => [:p6]
  :repeat                          => [:p1, :pm, :cm]
  :glide                           => [:pg, :pgg]
}

fn suits(recipe: Recipe, skill: Skill) -> Bool {
  families_for(skill).has(recipe.wallpaper) and match skill {
    :diagonal_mirror => recipe.grid == :square
    :slanted_mirror => recipe.grid == :honeycomb
    :repeat => recipe.spacing == :every_cell
    else => true
  }
}

fn spoil(glazed: Glazed, skill: Skill, edit rng: Rng) -> NearMiss? {
  claim if result is some(pair) { skill_for(pair.mark) == skill }

  // A near miss for another kind may take any glides with it, so there's no need to look for them.
  survey = Survey(glazed.pattern, lists_glides: skill == :glide)
  if not survey.answers.any(answer => skill_for(answer) == skill) { return none }
  slides = if skill == :repeat { wider_slides(glazed.pattern, edit rng) } else { survey.slides }
  for change in rng.sample(changes(glazed, edit rng), most_changes) {
    var spoiled = copy glazed.pattern
    for shift in slides { spoiled.lay(change.spot.plus(shift), change.piece) }

    // Trying just the answers is quick, and rules out most changes.
    lost = survey.answers.filter(answer => not answer.is_right(spoiled))
    if not lost.all(answer => skill.may_change(answer)) { continue }
    mark = lost.first_where(answer => skill_for(answer) == skill) else continue
    if NearMiss.of(copy glazed.pattern, spoiled, change.spot, mark) is some(pair) { return pair }
  }

  none
}

// To spoil a repeat, the change has to skip some of its cells.
fn wider_slides(pattern: Pattern, edit rng: Rng) -> List<Point> {
  is_striped = pattern.grid == :square and rng.chance(0.5)
  steps = recipe.strides(if is_striped { :columns } else { :diagonals }).map(slide)
  recipe.combinations(steps, pattern.grid).map(motion => motion.shift)
}

// A few changes to each family, apart from the inner rings, whose pieces are too thin to notice.
fn changes(glazed: Glazed, edit rng: Rng) -> List<Change> {
  var found = List<Change>()
  for family in glazed.families {
    if family.role is :ring(depth) and depth > 0 { continue }
    for spot in rng.sample(family.spots, 4) {
      piece = glazed.pattern.piece_at(spot) else panic("a family's spots all have pieces")
      for glaze in glazed.scheme.glazes_for(family.role) {
        if glaze != piece.glaze { found.push(Change { spot, piece: Piece { ..piece, glaze } }) }
      }

      if family.role != :heart { continue }
      for shape in rng.sample(inlay.choices(piece.outline, glazed.pattern.grid), 2) {
        found.push(Change { spot, piece: Piece { ..piece, inlay: shape } })
      }
    }
  }

  found
}
