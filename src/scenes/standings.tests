// How a hall's players are ranked.
import server/scenarios { day, move_clock, wait }
import ../samples { reflector }
import ./clients { enter, put_up, put_up_curtain, ranking, sign_up, standings_of }
import ./games { Game, new_game }
import ./servers { with_server }

test "the most contented seats over the week win, and a tie is shared" with scenarios {
  with_server(() => {
    Game { ann, bo, hall, .. } = new_game()
    cy = sign_up("cy")
    for player in [ann, bo] { _ = put_up_curtain(player, hall) }
    move_clock(5 * day)
    expect enter(cy, hall).status() == 201
    _ = put_up_curtain(cy, hall)
    _ = put_up(cy, hall, "shell", reflector(100, 450, 100, 550))
    move_clock(day)
    wait(1m)
    expect standings_of(cy, hall).json_at("is_final") == "false"

    move_clock(day)
    wait(1m)
    standings = standings_of(cy, hall)
    expect standings.json_at("is_final") == "true"
    expect ranking(standings) == ["1 ann 7", "1 bo 7", "3 cy 4"]
    expect standings.json_at("players.2.nights.4") == "null"
    expect standings.json_at("players.2.nights.5") == `{"contented_seats":2,"complaints":0}`
  })
}
