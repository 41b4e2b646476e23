// The floor plans that the server draws.
import server/scenarios { TestClient, day, wait }
import ../brief { Brief, Name, Seat, Title }
import ../samples { example_brief, point, reflector, small_brief, studio_brief }
import ../shapes {
  first_overlap, legend_color, prints, seat_looks_in, seat_marks_in, seat_names_in,
}
import ./clients {
  concert, diary_of, path_of, plan_of, put_up, rehearse, take_down, traced, trial_of,
}
import ./games { Game, new_game, rehearsal_game }
import ./servers { with_server }

test "a floor plan shows the panels, and after the concert the paths" with scenarios {
  with_server(() => {
    Game { mia, ann, bo, hall } = new_game(Brief { ..small_brief(), title: "<b> & co" })
    _ = put_up(ann, hall, "shell", reflector(100, 450, 100, 550))
    plan = plan_of(ann, hall)
    expect plan.body.contains("<title>shell</title>") and plan.body.contains("&lt;b&gt; &amp; co")
    for other in [mia, bo] { expect not plan_of(other, hall).body.contains("shell") }

    expect plan_of(bo, hall, "?player=ann").status() == 403

    wait(day + 1m)
    expect concert(ann, hall, 1, "/plan.svg").body.count("<polyline") == 2
    near = concert(ann, hall, 1, "/plan.svg?seat=near").body
    expect near.count("<polyline") == 1 and near.contains("200.0,500.0 3000.0,500.0 1200.0,500.0")
    expect concert(ann, hall, 1, "/plan.svg?seat=nowhere").status() == 404
  })
}

test "a rehearsal is drawn like its concert, under its own title" with scenarios {
  with_server(() => {
    Game { mia, ann, bo, hall } = rehearsal_game()
    shell = reflector(100, 450, 100, 550)
    _ = rehearse(ann, hall)
    _ = rehearse(ann, hall, trial_of([("shell", shell)], night: 3))
    _ = put_up(ann, hall, "shell", shell)
    wait(3 * day + 1m)
    _ = take_down(ann, hall, "shell")
    for page in ["/plan.svg", "/plan.svg?seat=near"] {
      drawn = concert(ann, hall, 3, page).body
      expect drawn.contains(">The Corridor, night 3<") and drawn.contains(">shell</text>")
      expect diary_of(ann, hall, "/2{page}").body
        == drawn.replace("night 3", "rehearsal 2 for night 3")
    }

    expect diary_of(mia, hall, "/2/plan.svg?player=ann").contains("shell")
    expect diary_of(bo, hall, "/2/plan.svg?player=ann").status() == 403
    expect diary_of(ann, hall, "/2/plan.svg?seat=nowhere").status() == 404
  })
}

test "a seat has its complaints' colors, unless another seat is asked for" with scenarios {
  with_server(() => {
    var brief = studio_brief()
    brief.limits.weak_below_db = 72
    Game { ann, hall, .. } = new_game(brief)
    expect rehearse(ann, hall).status() == 201
    (whole, weak, echo) = (traced(ann, hall, "/1/plan.svg").body, "#2f6fd6", "#d6402f")
    expect seat_looks_in(whole).map(it => "{it.fill} {it.ring}")
      == ["{weak} {echo}", "{weak} {weak}"]
    expect legend_color(whole, "weak sound") == weak and legend_color(whole, "echo") == echo

    just_b1 = diary_of(ann, hall, "/1/plan.svg?seat=B1").body
    a1 = seat_looks_in(just_b1)[0]
    expect a1.fill == "#fff" and a1.hover == "A1" and just_b1.count("<polyline") == 1
  })
}

// Returns Ann, and the paths of her plans of the coming concert, a concert and a rehearsal.
fn plans_of(brief: Brief) -> (TestClient, List<Text>) {
  Game { ann, hall, .. } = new_game(brief)
  expect rehearse(ann, hall).status() == 201
  wait(day + 1m)
  (ann, ["", "/concerts/1", "/rehearsals/1"].map(it => "{path_of(hall)}{it}/plan.svg"))
}

test "ordinary seating has every name printed, clear of the other seats" with scenarios {
  with_server(() => {
    var brief = example_brief()
    if each(false, true) {
      brief.seats = List.filled_by(200, i => Seat {
        name: Name("{Char("ABCDEFGHIJ"[i / 20])}{i % 20 + 1}"),
        at: point(2000 + 90 * (i / 20), 700 + 55 * (i % 20)),
      })
    }

    (ann, plans) = plans_of(brief)
    for svg in plans.map(it => ann.get(it).body) {
      (names, marks) = (seat_names_in(svg, brief.seats), seat_marks_in(svg))
      expect names.size == brief.seats.size and marks.size == brief.seats.size
      expect first_overlap(names + marks, names + marks) is none
    }
  })
}

test "the longest title is on the page, with the night" with scenarios {
  with_server(() => {
    title = Title("Great Hall".repeat(12))
    (ann, plans) = plans_of(Brief { ..each(example_brief(), studio_brief()), title })
    expect prints(ann.get(plans[2]).body, "{title}, rehearsal 1 for night 1")
  })
}

test "a name that can't fit is left out, unless its seat is asked for" with scenarios {
  with_server(() => {
    crowd = List.filled_by(20, i => Seat { name: Name(i.zero_pad(40)), at: point(1500 + i, 500) })
    brief = Brief { ..studio_brief(), seats: studio_brief().seats + crowd }
    (ann, plans) = plans_of(brief)
    for plan in plans[1..] {
      for seat in brief.seats {
        // A1 and B1 have room, so they needn't be asked for.
        svg = ann.get(if crowd.has(seat) { "{plan}?seat={seat.name}" } else { plan }).body
        (names, marks) = (seat_names_in(svg, brief.seats), seat_marks_in(svg))
        expect prints(svg, seat.name) and first_overlap(names, names + marks) is none
        expect brief.seats.all(it => marks.any(mark => mark.text == it.name))
      }
    }
  })
}
