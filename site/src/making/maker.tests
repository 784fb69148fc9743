import random
import ../rules/grid { Slope, Turn }
import ../rules/mark { Mark }
import ../rules/point { cell, point }
import ../rules/survey { Survey }
import ../rules/wallpaper { Wallpaper }
import ./recipe { recipes }

// How many mirrors and centers a repeat has, from the standard tables of the wallpaper groups.
table census(family: Wallpaper) -> (Int, List<Int>) {
  :p1 or :pg     => (0, [])
  :p2 or :pgg    => (0, [2, 2, 2, 2])
  :pm            => (2, [])
  :cm            => (1, [])
  :pmm           => (4, [2, 2, 2, 2])
  :pmg or :cmm   => (2, [2, 2, 2, 2])
  :p4            => (0, [4, 4, 2, 2])
  :p4m           => (6, [4, 4, 2, 2])
  :p4g           => (2, [4, 4, 2, 2])
  :p3            => (0, [3, 3, 3])
  :p3m1 or :p31m => (3, [3, 3, 3])
  :p6            => (0, [6, 3, 3, 2, 2, 2])
  :p6m           => (6, [6, 3, 3, 2, 2, 2])
}

// How many lines of a repeat glide and aren't mirrors, from the same tables.
table glide_census(family: Wallpaper) -> Int {
  :p1 or :p2 or :pm or :pmm or :p4 or :p3 or :p6 => 0
  :cm                         => 1
  :pg or :pmg or :cmm or :p4m => 2
  :p3m1 or :p31m              => 3
  :pgg                        => 4
  :p4g or :p6m                => 6
}

fn order_of(mark: Mark) -> Int? {
  if mark is :turn(_, turn) { turn.order } else { none }
}

expect Wallpaper.all.all(family => recipes.any(recipe => recipe.wallpaper == family))

test "each recipe makes its own family, with the mirrors, glides and centers that the tables give" {
  recipe = recipes[each(0..recipes.size)]
  for seed in 0..4 {
    var rng = random.new(seed)
    survey = Survey(make(recipe, edit rng).pattern)
    expect wallpaper.classify(survey) == recipe.wallpaper
    mirrors = survey.answers.count(answer => answer is :mirror(..))
    expect (mirrors, survey.answers.filter_map(order_of)) == census(recipe.wallpaper)
    expect survey.answers.count(answer => answer is :glide(..)) == glide_census(recipe.wallpaper)
  }
}

// The survey's claims are about marks on pins, so this looks between them too.
test "no mirror or center hides between the pins" {
  index = each(0..recipes.size)
  var rng = random.new(index)
  survey = Survey(make(recipes[index], edit rng).pattern)
  for y in 0..cell by cell / 12 {
    for x in 0..2 * cell by cell / 12 {
      marks = Slope.all.map(slope => Mark.mirror(point(x, y), slope))
        + Turn.all.map(turn => Mark.turn(point(x, y), turn))
      for mark in marks {
        expect survey.answers.count(answer => survey.includes(answer, mark))
          == Int(mark.is_right(survey.pattern))
      }
    }
  }
}

test "no glide hides between the pins" {
  index = each(0..recipes.size)
  var rng = random.new(index)
  survey = Survey(make(recipes[index], edit rng).pattern)
  for slope in survey.pattern.grid.slopes() {
    for offset in 0..3 * cell by cell / 12 {
      through = if slope == :level { point(0, offset) } else { point(offset, 0) }
      for reach in 0..3 * cell by cell / 12 {
        glide = Mark.glide(through, slope, reach)
        if not glide.is_right(survey.pattern) { continue }
        expect survey.answers.count(answer => survey.includes(answer, glide))
          == Int(not glide.needs_no_slide(survey.pattern))
      }
    }
  }
}
