import ./layout { Panel }
import ./samples { absorber, layout_of, reflector, small_brief }

// What the near seat hears. It's 10 m from the violin, and 46 m by way of the back wall.
fn near_seat(panels: [(Name, Panel)]) -> Hearing {
  brief = small_brief()
  Room(brief, layout_of(panels)).hear(brief.program[0].performers[0], brief.seats[0])
}

fn in_words(hearing: Hearing) -> List<Text> {
  hearing.arrivals.map(it => {
    "{it.delay_ms} ms, {it.level_db} dB: {it.path.map(stop => stop.name).join(" > ")}"
  })
}

test "sound fades with distance and at each bounce" {
  // 90 - 20 log 46 + 10 log 0.8 is 55.78, and 36 m takes 104.96 ms.
  expect in_words(near_seat([]))
    == ["0.0 ms, 70.0 dB: violin > near", "105.0 ms, 55.8 dB: violin > back wall > near"]
}

test "a wall returns the share of the sound that its mentor gave it" {
  var brief = small_brief()
  brief.walls[0].reflects_percent = each(0, 1, 50, 100)
  hearing = Room(brief, Layout {}).hear(brief.program[0].performers[0], brief.seats[0])
  level_db = hearing.arrivals.get(1).map(it => "{it.level_db}") else "none"
  expect level_db == match brief.walls[0].reflects_percent {
    0 => "none"
    1 => "36.7"
    50 => "53.7"
    else => "56.7"
  }
}

test "a path shows where it strikes each panel and wall" {
  // By the shell and the back wall it's 48 m, and 90 - 20 log 48 + 10 log (0.95 * 0.8) is 55.18.
  hearing = near_seat([("shell", reflector(100, 400, 100, 600))])
  expect in_words(hearing).has("110.8 ms, 55.2 dB: violin > shell > back wall > near")
  expect hearing.arrivals.last()?.path == [
    Stop { kind: :performer, name: "violin", x: 200, y: 500 },
    Stop { kind: :reflector, name: "shell", x: 100, y: 500 },
    Stop { kind: :wall, name: "back wall", x: 3000, y: 500 },
    Stop { kind: :seat, name: "near", x: 1200, y: 500 },
  ]
}

test "where the straight line is blocked, delays count from the first reflection" {
  // By the side panel it's 12.5 m.
  hearing =
    near_seat([("screen", absorber(700, 490, 700, 510)), ("side", reflector(600, 125, 800, 125))])
  expect hearing.blocked_by == Part { kind: :absorber, name: "screen" }
  expect in_words(hearing) == ["0.0 ms, 67.8 dB: violin > side > near"]
}

test "two equal sounds are 3 dB louder than one" {
  one = Arrival { delay_ms: 0, level_db: 61.3, path: [] }
  expect combined_level([one]) == 61.3 and combined_level([one, one]) == 64.3
}
