// Plays generated weeks on the server, beside a plain model of the rules.
import json
import server/scenarios {
  Reply, TestClient, becomes_true, day, kill, move_clock, power_loss, start, wait,
}
import ../audience_model
import ../brief { Brief, Name }
import ../layout { Layout, Panel }
import ../samples { absorber, reflector, touring_brief }
import ./clients {
  build, concert, is_final, is_refused, log_in, panels_of, put_up, rehearse, shows, standings_of,
  take_down, trial_of,
}
import ./games { Game, new_game }
import ./servers { with_server }

// Panels that touch nothing but a copy of themselves.
table Piece | price: Int {
  curtain   | 5
  shell     | 10
  screen    | 50
  side      | 90
}

fn Piece.panel(self) -> Panel {
  match self {
    :curtain => absorber(2900, 450, 2900, 550)
    :shell => reflector(100, 450, 100, 550)
    :screen => absorber(2000, 300, 2000, 1300)
    :side => reflector(1200, 100, 2100, 100)
  }
}

type Rival = ann | bo
type Hook = hook_a | hook_b | hook_c

// Each player rehearses all of these before the week begins.
type Design = bare | single | pair | exchanged | full

fn Design.pieces(self) -> Map<Hook, Piece> {
  pieces: List<Piece> = match self {
    :bare => []
    :single => [:side]
    :pair => [:curtain, :shell]
    :exchanged => [:shell, :curtain]
    :full => [:curtain, :shell, :screen]
  }

  Map.of_pairs(List.filled_by(pieces.size, i => (Hook.all[i], pieces[i])))
}

fn panels_for(pieces: Map<Hook, Piece>) -> List<(Text, Panel)> {
  pieces.map((hook, piece) => (copy hook.name, piece.panel()))
}

// A player takes a panel down by hanging nothing.
type Action =
  | hang(Rival, Hook, Piece?)
  | build(Rival, Design)
  | play_a_night
  | sleep_through_a_night
  | lose_power

type Actions = List<Action> where it.size <= 24

// What NOTES.md says of one player, who has a budget of 100 and two moves a day.
data ModelPlayer { standing: Map<Hook, Piece> = Map(), played: List<Map<Hook, Piece>> = [] }

// A change is either accepted, or gets 409 with this code and message.
type Answer = accepted | refused(code: Text, message: Text)

const week_over: Answer = :refused("week_over", "the last concert has begun")

fn Answer.is_given_by(self, reply: Reply) -> Bool {
  match self {
    :accepted => reply.status() == 200
    :refused(code, message) => is_refused(reply, 409, code, message)
  }
}

fn ModelPlayer.hang(edit self, hook: Hook, piece: Piece?) -> Answer {
  if @played.size == 7 { return week_over }
  var next = copy @standing
  _ = next.swap_remove(hook)
  if piece is some(it) {
    if Hook.all.first_where(other => next.get(other) == it) is some(other) {
      return :refused("in_the_way", "the panel '{hook}' touches the panel '{other}'")
    }

    next[hook] = it
  }

  @change_to(next)
}

fn ModelPlayer.change_to(edit self, next: Map<Hook, Piece>) -> Answer {
  if @played.size == 7 { return week_over }
  cost = next.values().sum(it => it.price)
  if cost > 100 {
    return :refused("over_budget", "your panels would cost {cost}")
  }

  moves = Hook.all.count(it => next.get(it) != @played.last()?.get(it))
  if moves > 2 {
    message = "that would make {moves} moves for this concert, and the limit is 2"
    return :refused("out_of_moves", message)
  }

  @standing = next
  :accepted
}

fn ModelPlayer.close_night(edit self) {
  if @played.size < 7 { @played.push(@standing) }
}

// Returns how many seats were contented.
fn expect_concert(player: TestClient, hall: Reply, night: Int, pieces: Map<Hook, Piece>) -> Int {
  panels = Map.of_pairs(pieces.map((hook, piece) => (Name(hook.name), piece.panel())))
  seats = audience_model.report(touring_brief(), Layout { panels }, night).seats
  (played, picture) = (concert(player, hall, night), concert(player, hall, night, "/plan.svg").body)
  expect json.decode<Map<Name, Panel>>(played.json_at("panels")) == panels
  for i, seat in seats {
    expect played.json_at("seats.{i}.complaints") == json.encode(seat.complaints)
  }

  for hook in Hook.all {
    expect picture.contains("<title>{hook}</title>") == pieces.has(hook)
  }

  expect picture.count("<polyline") == seats.sum(it => it.complaints.size)
  expect played.int_at("score.complaints") == seats.sum(it => it.complaints.size)
  seats.count(it => it.complaints.is_empty())
}

test "a week on the server goes as it does in a plain model" (actions: Actions) with scenarios {
  set_time_limit(5m)
  with_server(() => {
    Game { ann, bo, hall, .. } = new_game(Brief { ..touring_brief(), rehearsals_per_day: 5 })
    var clients = [ann, bo], models = [ModelPlayer {}, ModelPlayer {}]
    for design in Design.all {
      trial = trial_of(panels_for(design.pieces()))
      for player in clients { expect rehearse(player, hall, trial).status() == 201 }
    }

    wait(1h)
    for action in actions {
      match action {
        :hang(rival, hook, piece) => {
          reply = match piece {
            some(it) => put_up(clients[Int(rival)], hall, hook.name, it.panel())
            none => take_down(clients[Int(rival)], hall, hook.name)
          }

          expect models[Int(rival)].hang(hook, piece).is_given_by(reply)
        }
        :build(rival, design) => {
          edit model = models[Int(rival)]
          reply = build(clients[Int(rival)], hall, Int(design) + 1)
          expect model.change_to(design.pieces()).is_given_by(reply)
          expect shows(panels_of(clients[Int(rival)], hall), panels_for(model.standing))
        }
        :play_a_night | :sleep_through_a_night => {
          if action is :sleep_through_a_night { kill() }
          move_clock(day)
          if action is :sleep_through_a_night { start([]) } else { wait(1m) }
          for edit model in models { model.close_night() }
        }
        :lose_power => {
          power_loss()
          start([])
        }
      }
    }

    move_clock(7 * day)
    clients = [log_in("ann"), log_in("bo")]  // A token only lasts for 30 days.
    expect becomes_true(15m, () => is_final(clients[0], hall))
    var totals = List<(Int, Text)>()
    for rival in Rival.all {
      edit model = models[Int(rival)]
      while model.played.size < 7 { model.close_night() }
      scores =
        List.filled_by(7, i => expect_concert(clients[Int(rival)], hall, i + 1, model.played[i]))
      totals.push((-scores.sum(), rival.name))
    }

    standings = standings_of(clients[0], hall)
    for i, (minus_total, name) in totals.sorted() {
      expect standings.text_at("players.{i}.player") == name
      expect standings.int_at("players.{i}.contented_seats") == -minus_total
    }
  })
}
