import ./grid { Grid }
import ./motion { unturned }
import ./point { origin, point }

test "an outline that passes a corner twice still covers itself" {
  butterfly = [origin, point(2, 1), point(2, -1), origin, point(-2, 1), point(-2, -1)]
  expect covers(butterfly, butterfly, unturned)
}

// Whether they list the same corners in the same order, from any start and in either direction.
fn is_same_polygon(outline: Outline, other: Outline) -> Bool {
  for start in 0..outline.size {
    restarted = outline[start..] + outline[..start]
    if restarted == other or restarted.reversed() == other { return true }
  }

  false
}

// Every outline that has this many of the corners, and none twice.
fn outlines(corners: [Point], size: Int) -> List<Outline> {
  if size == 0 { return [[]] }
  outlines(corners, size - 1).flat_map(start => {
    corners.filter(corner => not start.has(corner)).map(corner => start + [corner])
  })
}

test "to match edge for edge is to be the same polygon" {
  corners = [origin, point(1, 0), point(0, 1), point(-1, 0), point(0, -1)]
  shapes = outlines(corners, 3) + outlines(corners, 4) + outlines(corners, 5)
  facing = Grid.square.facings()[each(0..8)]
  for outline in shapes {
    faced = outline.map(corner => facing.apply(corner))
    for other in shapes {
      expect covers(outline, other, facing) == is_same_polygon(faced, other)
    }
  }
}
