import ../rules/piece { Piece }
import ../rules/point { point }
import ../rules/samples { arrow }

test "a piece is circled where it lies, in each repeat, with a little room to spare" {
  var pattern = Pattern(:square)
  spot = point(900, 1800)
  pattern.lay(spot, Piece { outline: arrow, glaze: :ivory })

  // Its center is at (50, 100) in the picture, its tip is 33.3 from there, and a block is 400 wide.
  path = circles(pattern, [spot])
  expect path.contains("M10.7 100A39.3 39.3 0 0 0 89.3 100")
  expect path.contains("M-389.3 -300A39.3 39.3 0 0 0 -310.7 -300")
  expect path.bytes.count(byte => byte == 'M') == 9
}
