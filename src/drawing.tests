import ./brief { Name }
import ./samples { absorber, layout_of, reflector, small_brief }

// Where a name is printed, and which of its ends is there.
fn place_of(name: Str, picture: Html) -> (Int, Int, Text) {
  line = picture.xml().lines().first_where(it => it.contains(">{name}</text>"))
    else panic("the name isn't printed")
  tag = line.cut_text(">{name}</text>").0.cut_last('<').1 else panic("it's in a tag")
  [_, x, _, y, _, _, _, anchor, _] = tag.split('"').list() else panic("it has four attributes")
  (x.to_int() else panic("x is whole"), y.to_int() else panic("y is whole"), anchor)
}

test "each seat's and panel's name is printed beside it" {
  layout = layout_of([
    ("upright", absorber(2000, 200, 2000, 400)),
    ("level", reflector(1000, 900, 1400, 900)),
    ("rising", reflector(400, 300, 600, 100)),
    ("<b>", reflector(600, 900, 400, 700)),
  ])

  picture = floor_plan(small_brief(), layout, 1, [])
  expect place_of("near", picture) == (1228, 514, "start")
  expect place_of("far", picture) == (2628, 514, "start")
  expect place_of("upright", picture) == (2028, 314, "start")
  expect place_of("level", picture) == (1228, 879, "start")
  expect place_of("rising", picture) == (528, 242, "start")
  expect place_of("&lt;b&gt;", picture) == (528, 779, "start")
}

test "a long name by the right edge is printed to the left" {
  name = Name("w".repeat(40))
  picture = floor_plan(small_brief(), layout_of([(name, absorber(2990, 400, 2990, 600))]), 1, [])
  expect place_of(name, picture) == (2962, 514, "end")
}
