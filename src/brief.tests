import ./samples { point, small_brief }

fn flaw_after(change: fn(edit Brief)) -> Text? {
  var brief = small_brief()
  change(edit brief)
  brief.flaw()?.field
}

fn wall(name: Name, from: Point, to: Point) -> Wall { Wall { name, from, to } }

expect small_brief().flaw() is none

test "walls may meet and cross, but have a length and don't overlap" {
  expect flaw_after(it => it.walls.push(wall("b", point(3000, 0), point(0, 0)))) is none
  expect flaw_after(it => it.walls.push(wall("b", point(3100, 9), point(0, 9)))) is none
  expect flaw_after(it => it.walls.push(wall("b", point(9, 9), point(9, 9)))) == "walls[1]"
  expect flaw_after(it => it.walls.push(wall("b", point(3000, 9), point(3000, 99)))) == "walls[1]"
}

test "names aren't shared" {
  expect flaw_after(it => it.walls.push(wall("back wall", point(9, 0), point(0, 0)))) == "walls[1]"
  expect flaw_after(it => it.seats[1].name = "near") == "seats[1]"
  second = Performer { name: "violin", at: point(200, 700) }
  expect flaw_after(it => it.program[2].performers.push(second)) == "program[2].performers[1]"
}

test "people keep clear of walls, and performers of seats" {
  expect flaw_after(it => it.seats[1].at = point(2950, 500)) is none
  expect flaw_after(it => it.seats[1].at = point(2951, 500)) == "seats[1]"
  at = each(point(2951, 500), point(1200, 549))
  expect flaw_after(it => it.program[6].performers[0].at = at) == "program[6].performers[0]"
}

test "a name can be shown" {
  expect is_label("Row É <2>", 9)
  expect not is_label(each("", "  ", "a\nb", "a\u{0}", "0123456789"), 9)
}
