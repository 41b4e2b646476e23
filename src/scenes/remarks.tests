// The words that a seat chooses, in a reply and on a floor plan.
import server/scenarios
import ../samples { point, studio_brief }
import ../shapes { seat_looks_in }
import ./clients { diary_of, rehearse, traced, trial_of }
import ./games { Game, new_game }
import ./servers { with_server }

test "an echo is a slap until it's 100 ms late" with scenarios {
  with_server(() => {
    (x, delay, words) = each(
      (1285, "100.0", "I heard flute all over again, off back."),
      (1286, "99.9", "I heard flute blurred by a slap off back."),
    )

    var brief = studio_brief()
    brief.seats[0].at = point(x, 500)
    Game { ann, hall, .. } = new_game(brief)
    expect rehearse(ann, hall).status() == 201
    played = traced(ann, hall, "/1")
    expect played.json_at("seats.0.complaints.0.delay_ms") == delay
    expect played.text_at("seats.0.says") == words
  })
}

test "a listener leans in for weak sound, until it's 2 dB under the limit" with scenarios {
  with_server(() => {
    var brief = studio_brief()
    is_faint = each(false, true)
    brief.limits.weak_below_db = if is_faint { 68.7 } else { 68.6 }
    Game { ann, hall, .. } = new_game(brief)
    expect rehearse(ann, hall).status() == 201
    played = traced(ann, hall, "/1")
    expect played.json_at("seats.1.complaints.0.level_db") == "66.7"
    expect played.text_at("seats.1.says")
      == if is_faint { "I could barely hear flute." } else { "I had to lean in for flute." }
  })
}

test "a compliment depends on the seat and the night, and the plan has the same one"
    with scenarios {
  with_server(() => {
    (night, compliments) = each(
      (1, ["Clear as a bell.", "I forgot about the hall and just listened."]),
      (4, ["Even the quiet parts reached me.", "I heard every note."]),
    )

    var brief = studio_brief()
    brief.limits.weak_below_db = 0
    brief.limits.echo_above_db = 140
    Game { ann, hall, .. } = new_game(brief)
    expect rehearse(ann, hall, trial_of([], night: night)).status() == 201
    played = traced(ann, hall, "/1")
    for i, seat in brief.seats {
      expect played.text_at("seats.{i}.says") == compliments[i]
      for query in ["", "?seat={seat.name}"] {
        svg = diary_of(ann, hall, "/1/plan.svg{query}").body
        expect seat_looks_in(svg)[i].hover == "{seat.name}: {compliments[i]}"
      }
    }
  })
}
