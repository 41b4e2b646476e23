// Which names a panel may have, by any route.
import server/scenarios { Reply, TestClient, kill, start }
import ../layout { Panel }
import ../samples { sail, screen, studio_brief, tiles }
import ./clients {
  build, diary_of, is_refused, panels_of, path_of, put_up, rehearse, shows, sign_up, take_down,
  traced, trial_of,
}
import ./games { Game, new_game, set_class }
import ./servers { with_server, with_test_server }

test "a name that's too long for a panel is refused with the limit" with scenarios {
  with_server(() => {
    Game { mia, ann, hall, .. } = new_game(studio_brief())
    (name, panel) = ("x".repeat(41), tiles(1)[0].1)
    for reply in [put_up(ann, hall, name, panel), take_down(ann, hall, name)] {
      expect reply.status() == 400
      expect reply.text_at("message")
        == "name: must be 1 to 40 printable characters that a path can carry"
    }

    expect is_refused(put_up(mia, hall, name, panel), 403, "wrong_role")
    expect put_up(sign_up("cy"), hall, name, panel).status() == 404
    expect put_up(ann, hall, name[..40], panel).status() == 200
  })
}

test "a rehearsal refuses a name that no path can reach" with scenarios {
  with_server(() => {
    Game { ann, hall, .. } = new_game(studio_brief())
    for name in [`.\screen`, `left\.`, `a\..\b`, "..;", ".;1", "a;..", "\u{FFFD}"] {
      reply = rehearse(ann, hall, trial_of([(name, screen.1)]))
      expect reply.status() == 400
      expect reply.text_at("message")
        == `panels: a panel's name can't have a slash, be U+FFFD, or have . or .. alone or set off by \ or ;`
    }

    expect diary_of(ann, hall).int_at("rehearsals_left") == 10
  })
}

test "other odd names can be rehearsed, built and taken down" with scenarios {
  with_server(() => {
    Game { ann, hall, .. } = new_game(studio_brief())
    for i, name in [`a\b`, "a;b", "...", "50% #1?", "%2e", "écran 1.5"] {
      expect rehearse(ann, hall, trial_of([(name, screen.1)])).status() == 201
      expect build(ann, hall, i + 1).int_at("cost") == 90
      expect take_down(ann, hall, name.percent_encode()).int_at("cost") == 0
    }
  })
}

test "an older name that no path can reach is still shown, and a build takes it down"
    with scenarios {
  with_test_server(each_rehearsal: :takes(5s), () => {
    Game { ann, hall, .. } = new_game(studio_brief())
    expect ann.post("{path_of(hall)}/older-data", "").status() == 204
    kill()
    start([])
    stuck: (Text, Panel) = (`.\screen`, screen.1)
    expect shows(panels_of(ann, hall), [stuck]) and shows(traced(ann, hall, "/1"), [stuck])
    expect is_refused(
      build(ann, hall, 1),
      409,
      "bad_name",
      "a panel's name can't be used in a path",
    )

    // Meanwhile she can move other panels, and rehearse the ones that she has.
    expect shows(put_up(ann, hall, sail.0, sail.1), [stuck, sail])
    expect rehearse(ann, hall).status() == 201 and is_refused(build(ann, hall, 2), 409, "bad_name")
    expect rehearse(ann, hall, `{"panels": {}}`).status() == 201 and shows(build(ann, hall, 3), [])
  })
}

// What a path may treat specially, and a letter.
table NamePart | text: Str {
  dot          | "."
  backslash    | `\`
  semicolon    | ";"
  slash        | "/"
  space        | " "
  question     | "?"
  hash         | "#"
  escaped_dot  | "%2e"
  replacement  | "\u{FFFD}"
  letter       | "a"
}

// Every name of up to that many parts.
fn names_of(parts: Int) -> List<Text> {
  if parts == 0 { return [] }
  endings: List<Text> = [""] + names_of(parts - 1)
  NamePart.all.flat_map(first => endings.map(ending => "{first.text}{ending}"))
}

test "a rehearsal takes just the names that a path can carry, and they can be used again"
    with scenarios {
  set_time_limit(5m)
  with_test_server(() => {
    (mia, ann) = (sign_up("mia"), sign_up("ann"))
    for names in names_of(3).filter(it => not it.is_blank()).chunks(10) {
      hall = set_class(mia, [ann], studio_brief())
      for name in names { try_name(ann, hall, name) }
      _ = mia.delete(path_of(hall))
    }
  })
}

fn try_name(player: TestClient, hall: Reply, name: Str) {
  is_carried = player.get("/echo/{name.percent_encode()}").body == name
  booked = rehearse(player, hall, trial_of([(name, screen.1)]))
  expect (name, booked.status()) == (name, if is_carried { 201 } else { 400 })
  if is_carried {
    expect shows(build(player, hall, booked.int_at("number")), [(name, screen.1)])
    expect shows(put_up(player, hall, name.percent_encode(), sail.1), [(name, sail.1)])
    expect shows(take_down(player, hall, name.percent_encode()), [])
  } else {
    expect put_up(player, hall, name.percent_encode(), sail.1).status() == 400
    expect take_down(player, hall, name.percent_encode()).status() == 400
  }
}
