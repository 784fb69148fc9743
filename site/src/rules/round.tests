import ./grid { Slope, Turn }
import ./mark { Patch }
import ./pattern { Pattern }
import ./piece { Glaze }
import ./point { origin, point }
import ./samples { checkerboard, pin, plain, squares, stripes }

fn outcome(edit round: Round, mark: Mark) -> (Verdict, Int) {
  attempt = round.submit(mark)
  (attempt.verdict, attempt.points)
}

fn patch(across: Point, down: Point) -> Mark { :repeat(Patch { corner: origin, across, down }) }

test "a mirror earns its points once, however many repeats it's marked in" {
  var round = Round(Survey(checkerboard()))
  expect outcome(edit round, :mirror(pin(0, 0), :rising)) == (:found, 10)
  expect outcome(edit round, :mirror(pin(0, 0), :rising)) == (:known, 0)
  expect outcome(edit round, :mirror(pin(5, -1), :rising)) == (:known, 0)
  expect outcome(edit round, :mirror(pin(2, 0), :rising)) == (:found, 10)
  expect outcome(edit round, :mirror(pin(1, 0), :upright)) == (:wrong, 0)
  expect round.points() == 20 and round.most_points() == 130
  expect round.missed().size == 11 and round.false_sightings() == [Mark.mirror(pin(1, 0), :upright)]
}

test "a half turn where there's a quarter earns half, and the quarter earns the rest" {
  var round = Round(Survey(checkerboard()))
  expect outcome(edit round, :turn(pin(0, 0), :half)) == (:partial, 5)
  expect round.missed().size == 13
  expect outcome(edit round, :turn(pin(2, 2), :quarter)) == (:found, 5)
  expect outcome(edit round, :turn(pin(2, 0), :quarter)) == (:found, 10)
  expect outcome(edit round, :turn(pin(2, 0), :half)) == (:known, 0)
  expect round.missed().size == 11
}

test "any smallest patch will do, and larger ones earn half between them" {
  var round = Round(Survey(plain()))
  expect outcome(edit round, patch(pin(4, 0), pin(0, 4))) == (:partial, 5)
  expect outcome(edit round, patch(pin(2, 0), pin(0, 4))) == (:partial, 0)
  expect outcome(edit round, patch(pin(6, 2), pin(2, 0))) == (:found, 5)
  expect outcome(edit round, patch(pin(2, 0), pin(0, 2))) == (:known, 0)
}

test "a line's shortest glide earns 10 either way, and longer ones earn half between them" {
  var round = Round(Survey(checkerboard()))
  expect outcome(edit round, :glide(pin(1, 0), :upright, 5 * 3600)) == (:partial, 5)
  expect outcome(edit round, :glide(pin(-1, 0), :upright, -3 * 3600)) == (:partial, 0)
  expect outcome(edit round, :glide(pin(1, 0), :upright, 3 * 3600)) == (:known, 0)
  expect round.missed().size == 13
  expect outcome(edit round, :glide(pin(3, 1), :upright, -3600)) == (:found, 5)
  expect outcome(edit round, :glide(pin(1, 0), :upright, 3600)) == (:known, 0)
  expect outcome(edit round, :mirror(pin(1, 0), :upright)) == (:wrong, 0)
  expect outcome(edit round, :glide(pin(0, 1), :level, 3600)) == (:found, 10)
  expect round.missed().size == 11 and round.finds().size == 2
}

test "a glide along a mirror earns nothing, before or after the mirror is found" {
  var round = Round(Survey(checkerboard()))
  expect outcome(edit round, :glide(pin(0, 0), :upright, 2 * 3600)) == (:needless, 0)
  expect round.missed().size == 13 and round.finds() == [] and round.false_sightings() == []
  expect outcome(edit round, :mirror(pin(0, 0), :upright)) == (:found, 10)
  expect outcome(edit round, :glide(pin(2, 0), :upright, 2 * 3600)) == (:needless, 0)
  expect outcome(edit round, :glide(pin(0, 0), :upright, 3600)) == (:wrong, 0)
}

test "a false sighting doesn't stand in the way of a right mark" {
  var round = Round(Survey(checkerboard()))
  expect outcome(edit round, :turn(pin(1, 1), :quarter)) == (:wrong, 0)
  expect outcome(edit round, :turn(pin(1, 1), :half)) == (:found, 10)
}

test "two false marks are one sighting just when they claim the same" {
  (first, second, count) = each(
    (Mark.mirror(pin(1, 0), :upright), Mark.mirror(pin(1, 3), :upright), 1),
    (Mark.mirror(pin(1, 0), :upright), Mark.mirror(pin(-3, 1), :upright), 1),
    // These are mirror images of each other, but no slide of the stripes takes one to the other.
    (Mark.mirror(pin(1, 0), :upright), Mark.mirror(pin(-1, 0), :upright), 2),
    (Mark.mirror(pin(0, 0), :rising), Mark.mirror(pin(0, 2), :rising), 1),
    (Mark.mirror(pin(0, 0), :rising), Mark.mirror(pin(0, 1), :rising), 2),
    (Mark.mirror(pin(0, 0), :rising), Mark.mirror(pin(0, 0), :falling), 2),
    (Mark.mirror(pin(0, 0), :steep_fall), Mark.mirror(pin(4, 2), :steep_fall), 1),
    (Mark.mirror(pin(0, 0), :steep_fall), Mark.mirror(pin(2, 2), :steep_fall), 2),
    (Mark.glide(pin(1, 0), :upright, 1800), Mark.glide(pin(-3, 1), :upright, -1800), 1),
    (Mark.glide(pin(1, 0), :upright, 1800), Mark.glide(pin(1, 0), :upright, 3600), 2),
    (Mark.glide(pin(1, 0), :upright, 1800), Mark.glide(pin(-1, 0), :upright, 1800), 2),
    (Mark.glide(pin(1, 0), :upright, 1800), Mark.glide(pin(1, 0), :level, 1800), 2),
    (Mark.glide(pin(1, 0), :upright, 1800), Mark.mirror(pin(1, 0), :upright), 2),
    (Mark.turn(pin(0, 0), :third), Mark.turn(pin(4, 2), :third), 1),
    (Mark.turn(pin(0, 0), :third), Mark.turn(pin(2, 0), :third), 2),
    (Mark.turn(pin(0, 0), :sixth), Mark.turn(pin(0, 0), :third), 2),
    (patch(pin(2, 0), pin(1, 2)), patch(pin(-1, -2), pin(2, 0)).shifted(pin(1, 0)), 1),
    (patch(pin(2, 0), pin(1, 2)), patch(pin(-2, 0), pin(1, 2)), 1),
    (patch(pin(2, 0), pin(1, 2)), patch(pin(2, 0), pin(-1, 2)), 2),
  )

  for marks in [[first, second, first], [second, first, second]] {
    round = Round.replay(Survey(stripes()), marks)
    expect round.attempts.all(attempt => attempt.verdict == :wrong)
    expect round.false_sightings().size == count
  }
}

type Near = Int where -4 <= it <= 4

type Guess =
  | mirror(Near, Near, Slope)
  | glide(Near, Near, Slope, Near)
  | turn(Near, Near, Turn)
  | patch(Near, Near, Near, Near)

test "whatever she tries first, finding everything earns exactly full points" (
  is_dark: [Bool; 4],
  guesses: List<Guess>,
) {
  var round = Round(Survey(squares(is_dark.map(dark => if dark { Glaze.cobalt } else { :ivory }))))
  for guess in guesses {
    _ = round.submit(match guess {
      :mirror(x, y, slope) => :mirror(pin(x, y), slope)
      :glide(x, y, slope, halves) => :glide(pin(x, y), slope, halves * 1800)
      :turn(x, y, turn) => :turn(pin(x, y), turn)
      :patch(x, y, other_x, other_y) => patch(pin(x, y), pin(other_x, other_y))
    })
  }

  for answer in round.missed() { expect round.submit(answer).verdict == :found }
  expect round.missed().is_empty() and round.points() == round.most_points()
}

// The page makes no such pattern, but the proof that points have a limit found it.
test "right marks between the pins can't take her past full points" {
  var askew = Pattern(:square)
  for spot, piece in plain().pieces { askew.lay(spot.plus(point(100, 300)), piece) }
  var round = Round(Survey(askew))
  for answer in round.missed() { _ = round.submit(answer) }
  expect outcome(edit round, :turn(point(100, 300), :quarter)) == (:partial, 0)
  expect round.points() == round.most_points()
}
