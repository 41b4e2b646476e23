import ./samples { point, segment }

test "clearance is measured to the nearest part of a segment" {
  slanted = segment(100, 100, 500, 400)
  expect slanted.crowds(point(300, 250))
  expect slanted.crowds(point(271, 289)) and not slanted.crowds(point(270, 290))
  expect slanted.crowds(point(61, 70)) and not slanted.crowds(point(60, 70))
  expect slanted.crowds(point(549, 400)) and not slanted.crowds(point(550, 400))
  expect not slanted.crowds(point(900, 700))  // on its line, but past its end
}

test "segments overlap only if they share a length" {
  wall = segment(100, 100, 300, 300)
  expect wall.overlaps(wall) and wall.overlaps(segment(400, 400, 299, 299))
  expect wall.overlaps(segment(0, 0, 400, 400)) and wall.overlaps(segment(150, 150, 160, 160))
  expect not wall.overlaps(segment(300, 300, 400, 400))
  expect not wall.overlaps(segment(0, 0, 100, 100))
  expect not wall.overlaps(segment(100, 300, 300, 100))
}
