import ./samples { point, segment }

test "an image is as far behind the mirror as its point is in front" {
  image = mirrored(point(100, 300), segment(0, 0, 50, 50))
  expect image.x == 300 * image.scale and image.y == 100 * image.scale
}

test "a beam strikes a segment only from end to end" {
  beam = beam_between(unmirrored(point(0, 0)), unmirrored(point(300, 100)))
  expect beam.strikes(segment(150, 0, 150, 51))?.in_centimeters() == (150.0, 50.0)
  expect beam.strikes(segment(150, 51, 150, 0))?.in_centimeters() == (150.0, 50.0)
  expect beam.strikes(segment(150, 0, 150, 50))?.in_centimeters() == (150.0, 50.0)
  expect beam.strikes(segment(150, 0, 150, 49)) is none
  expect beam.strikes(segment(0, 0, 600, 200)) is none
}

// Every pair of segments with ends on a 3 by 3 grid. They can only meet at a multiple of 1/120 of
// the way along, so it's enough to try those points.
test "segments touch when they have a point in common" {
  points = List.filled_by(9, i => point(i % 3, i / 3))
  segments =
    points.flat_map(from => points.filter(to => to != from).map(to => Segment { from, to }))
  samples = segments.map(it => {
    Set.of(
      List.filled_by(
        121,
        step => (
          it.from.x * (120 - step) + it.to.x * step,
          it.from.y * (120 - step) + it.to.y * step,
        ),
      )
    )
  })

  for i, first in segments {
    for j, second in segments {
      expect segments_touch(first, second) == samples[i].has_any(samples[j])
    }
  }
}

test "a miss by far less than a hair is still a miss" {
  longest = segment(0, 0, 10_000, 9_999)
  expect not segments_touch(longest, segment(9_999, 9_998, 9_999, 0))
  expect segments_touch(longest, segment(9_999, 9_999, 9_999, 0))
}
