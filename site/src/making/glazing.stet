// Colors a blank so that it keeps the symmetries that it's asked to, and as few others as it can.
import random { Rng }
import ../rules/motion { Motion }
import ../rules/pattern { Pattern }
import ../rules/piece { Glaze, Piece, covers }
import ../rules/point { Point }
import ../rules/symmetries
import ./cutting { Blank, Family }
import ./inlay
import ./scheme { Scheme }

// The first pass gives each family one glaze. The second varies them one at a time, and stops as
// soon as no symmetry is left over, since a pattern that varies less is calmer and easier to read.
pub fn glaze(blank: Blank, scheme: Scheme, motions: [Motion], edit rng: Rng) -> Pattern {
  var pattern = blank.pattern
  for i, family in blank.families {
    glazes = scheme.glazes_for(family.role)
    is_alternate = family.role is :heart | :ring(0) and i % 2 == 1
    paint(edit pattern, family.spots, glazes[if is_alternate { 1 } else { 0 }])
  }

  for family in boldest_first(blank, edit rng) {
    if symmetries.all(pattern).size == motions.size { break }
    vary(
      edit pattern,
      orbits(family.spots, motions, pattern),
      scheme.glazes_for(family.role),
      edit rng,
    )
    if family.role == :heart and rng.chance(0.5) {
      set_inlays(edit pattern, family, motions, edit rng)
    }
  }

  pattern
}

// The ground is varied last of all, and the thin inner rings just before it.
fn boldest_first(blank: Blank, edit rng: Rng) -> List<Family> {
  var families = blank.families
  rng.shuffle(edit families)
  families.sort_by(family => match family.role {
    :heart | :ring(0) => 0
    :ring(_) => 1
    :ground => 2
  })

  families
}

fn paint(edit pattern: Pattern, spots: [Point], glaze: Glaze) {
  for spot in spots {
    pattern.lay(spot, Piece { ..piece_on(pattern, spot), glaze })
  }
}

fn piece_on(pattern: Pattern, spot: Point) -> Piece {
  pattern.piece_at(spot) else panic("a family's spots all have pieces")
}

// Splits the spots into the groups that the motions carry onto one another.
fn orbits(spots: [Point], motions: [Motion], pattern: Pattern) -> List<List<Point>> {
  var found = List<List<Point>>()
  for spot in spots {
    if found.any(orbit => orbit.has(spot)) { continue }
    found.push(Set.of(motions.map(motion => pattern.grid.wrap(motion.apply(spot)))).keys())
  }

  found
}

// Shares the glazes out evenly, in a random order.
fn vary(edit pattern: Pattern, take groups: List<List<Point>>, glazes: [Glaze], edit rng: Rng) {
  if groups.size == 1 { return }
  rng.shuffle(edit groups)
  for i, spots in groups { paint(edit pattern, spots, glazes[i % glazes.size]) }
}

// Sets an inlay in one piece of the family, and in all those that the motions carry it to.
fn set_inlays(edit pattern: Pattern, family: Family, motions: [Motion], edit rng: Rng) {
  spot = rng.choice(family.spots) else return
  plain = piece_on(pattern, spot)
  in_place = motions.filter(motion => pattern.grid.wrap(motion.apply(spot)) == spot)
  shapes = inlay.choices(plain.outline, pattern.grid)
    .filter(shape => in_place.all(motion => covers(shape, shape, motion.facing)))
  inlaid = Piece { ..plain, inlay: rng.choice(shapes) else return }
  for motion in motions { pattern.lay(motion.apply(spot), inlaid.faced(motion.facing)) }
}
