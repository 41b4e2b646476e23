// Setting a hall, entering it by its invitation, and deleting it.
import json
import tasks
import server/scenarios {
  Reply, TestClient, anonymous, becomes_true, day, kill, move_clock, power_loss, start, wait,
}
import ../samples { absorber, example_hall, small_brief }
import ./clients {
  concert, enter, is_refused, panels_of, path_of, put_up, put_up_curtain, remove, set_hall, sign_up,
}
import ./games { Game, new_game }
import ./servers { with_server }

test "a mentor sets a hall, and it outlasts a crash" with scenarios {
  with_server(() => {
    expect set_hall(anonymous()).status() == 401
    mia = sign_up("mia")
    hall = set_hall(mia)
    expect hall.status() == 201 and hall.int_at("brief.budget") == 100

    kill()
    start([])
    expect mia.get(path_of(hall)).json_at("brief") == json.encode(small_brief())
  })
}

test "a budget is a whole number that isn't negative" with scenarios {
  with_server(() => {
    mia = sign_up("mia")
    body = json.object().put("brief", small_brief()).finish()
    for budget in ["99.5", "-1", "1000000001", `"100"`] {
      reply = mia.post("/halls", body.replace(`"budget":100`, "\"budget\":{budget}"))
      expect reply.status() == 400 and reply.text_at("field") == "brief.budget"
    }
  })
}

test "a brief allows 0 to 10 rehearsals a day, and none if it doesn't say" with scenarios {
  with_server(() => {
    mia = sign_up("mia")
    (body, field) = (json.object().put("brief", small_brief()).finish(), `"rehearsals_per_day":`)
    expect mia.post("/halls", body.replace("{field}0,", "")).int_at("brief.rehearsals_per_day") == 0
    expect mia.post("/halls", body.replace("{field}0", "{field}10")).status() == 201
    for count in ["11", "-1", "1.5"] {
      reply = mia.post("/halls", body.replace("{field}0", "{field}{count}"))
      expect reply.status() == 400 and reply.text_at("field") == "brief.rehearsals_per_day"
    }
  })
}

test "a hall that can't be played is refused, with the part that's at fault" with scenarios {
  with_server(() => {
    var brief = small_brief()
    brief.seats[1].at = brief.walls[0].from
    reply = set_hall(sign_up("mia"), brief)
    expect reply.status() == 400 and reply.text_at("field") == "brief.seats[1]"
    expect reply.contains("is within 50 cm of a wall")
  })
}

test "the concerts are a day apart, from a time in the coming year" with scenarios {
  with_server(() => {
    mia = sign_up("mia")
    expect set_hall(mia).text_at("concerts.0").starts_with("2027-03-02T09:00")
    body = json.object().put("brief", small_brief()).put("first_concert", "WHEN").finish()
    hall = mia.post("/halls", body.replace("WHEN", "2027-03-01T20:00:00+01:00"))
    expect hall.text_at("concerts.6").starts_with("2027-03-07T19:00:00")
    for time in ["2027-03-01T08:00:00Z", "2029-03-01T19:00:00Z", "tonight"] {
      expect mia.post("/halls", body.replace("WHEN", time)).text_at("field") == "first_concert"
    }
  })
}

test "the example hall can be played, and a drape in its south apse helps" with scenarios {
  with_server(() => {
    (mia, ann, bo) = (sign_up("mia"), sign_up("ann"), sign_up("bo"))
    hall = mia.post("/halls", example_hall.utf8_lossy())
    for player in [ann, bo] { expect enter(player, hall).status() == 201 }
    expect put_up(ann, hall, "drape", absorber(3000, 2350, 3450, 1720)).status() == 200
    wait(day + 1m)
    bare = concert(bo, hall, 1).int_at("score.contented_seats")
    expect 0 < bare < concert(ann, hall, 1).int_at("score.contented_seats")
  })
}

test "a player may enter until the last concert begins" with scenarios {
  with_server(() => {
    (mia, ann, bo) = (sign_up("mia"), sign_up("ann"), sign_up("bo"))
    hall = set_hall(mia)
    wait(7 * day - 1m)
    expect enter(ann, hall).status() == 201
    wait(1m)
    expect is_refused(enter(bo, hall), 409, "week_over") and enter(ann, hall).status() == 200
  })
}

test "a player enters by invitation, and isn't shown it" with scenarios {
  with_server(() => {
    (mia, ann) = (sign_up("mia"), sign_up("ann"))
    hall = set_hall(mia)
    expect ann.get(path_of(hall)).status() == 404
    expect ann.post("/entries", `{"invitation":"a guess"}`).status() == 404
    expect enter(mia, hall).status() == 403

    expect enter(ann, hall).status() == 201
    expect enter(ann, hall).status() == 200
    seen = ann.get(path_of(hall))
    expect seen.text_at("role") == "player" and not seen.contains(hall.text_at("invitation"))
    expect ann.get("/halls").text_at("halls.0.title") == "The Corridor"
    expect mia.get("/halls").text_at("halls.0.role") == "mentor"
  })
}

fn replace_invitation(mentor: TestClient, hall: Reply) -> Reply {
  mentor.post("{path_of(hall)}/invitation", "")
}

test "a mentor replaces the invitation, and those who have entered stay" with scenarios {
  with_server(() => {
    Game { mia, ann, bo, hall } = new_game()
    cy = sign_up("cy")
    panels = put_up_curtain(ann, hall).body
    expect remove(mia, hall, "bo").status() == 204
    expect is_refused(replace_invitation(ann, hall), 403, "wrong_role")
    for stranger in [bo, cy] { expect replace_invitation(stranger, hall).status() == 404 }

    replaced = replace_invitation(mia, hall)
    invitation = replaced.text_at("invitation")
    expect replaced.status() == 200 and invitation != hall.text_at("invitation")
    expect replaced.body == json.object().put("invitation", invitation).finish()
    power_loss()
    start([])
    expect mia.get(path_of(hall)).body == hall.body.replace(hall.text_at("invitation"), invitation)

    never_issued = cy.post("/entries", `{"invitation":"a guess"}`)
    for member in [mia, ann, bo, cy] {
      expect enter(member, hall).status() == 404 and enter(member, hall).body == never_issued.body
    }

    expect enter(cy, replaced).status() == 201 and is_refused(enter(bo, replaced), 403, "removed")
    expect panels_of(ann, hall).body == panels

    move_clock(7 * day)
    expect replace_invitation(mia, hall).status() == 200 and enter(cy, replaced).status() == 404
    expect becomes_true(15m, () => concert(ann, hall, 7).status() == 200)
  })
}

test "of invitations that are replaced at once, just the last admits anyone" with scenarios {
  with_server(() => {
    Game { mia, hall, .. } = new_game()
    replies = tasks.map_index(4, _ => replace_invitation(mia, hall))
    (cy, current) = (sign_up("cy"), mia.get(path_of(hall)).text_at("invitation"))
    expect replies.count(it => it.text_at("invitation") == current) == 1
    for reply in replies {
      expect enter(cy, reply).status()
        == if reply.text_at("invitation") == current { 201 } else { 404 }
    }
  })
}

test "only its mentor deletes a hall" with scenarios {
  with_server(() => {
    Game { mia, ann, hall, .. } = new_game()
    expect ann.delete(path_of(hall)).status() == 403
    expect mia.delete(path_of(hall)).status() == 204
    expect ann.get("/halls").int_at("halls.size") == 0 and enter(ann, hall).status() == 404
  })
}
