// The calls that scenes make, and what they ask of the replies.
import json
import server/scenarios { Reply, TestClient, anonymous, as_user, wait }
import ../brief { Brief }
import ../layout { Panel }
import ../samples { absorber, small_brief }

pub fn sign_up(name: Str) -> TestClient {
  as_user(name).with_login(anonymous().post("/join", "name={name}&password={name}+password", :form))
}

pub fn log_in(name: Str) -> TestClient {
  as_user(name)
    .with_login(anonymous().post("/login", "name={name}&password={name}+password", :form))
}

pub fn leave(member: TestClient, password: Str) -> Reply {
  member.call("DELETE", "/me", json.object().put("password", password).finish())
}

pub fn set_hall(mentor: TestClient, brief: Brief = small_brief()) -> Reply {
  mentor.post("/halls", json.object().put("brief", brief).finish())
}

pub fn enter(player: TestClient, hall: Reply) -> Reply {
  player.post("/entries", json.object().put("invitation", hall.text_at("invitation")).finish())
}

pub fn remove(mentor: TestClient, hall: Reply, name: Str) -> Reply {
  mentor.delete("{path_of(hall)}/players/{name.percent_encode()}")
}

pub fn path_of(hall: Reply) -> Text { "/halls/{hall.text_at("id")}" }

pub fn rehearse(player: TestClient, hall: Reply, body: Str = `{}`) -> Reply {
  player.post("{path_of(hall)}/rehearsals", body)
}

pub fn trial_of(panels: [(Text, Panel)], night: Int? = none) -> Text {
  json.encode(Trial { night, panels: Map.of_pairs(panels) })
}

data Trial is json.Json { night: Int?, panels: Map<Text, Panel> }

pub fn put_up(player: TestClient, hall: Reply, name: Str, panel: Panel) -> Reply {
  player.put("{path_of(hall)}/panels/{name}", json.encode(panel))
}

// It stops the echo in the small hall.
pub fn put_up_curtain(player: TestClient, hall: Reply) -> Reply {
  put_up(player, hall, "curtain", absorber(2900, 450, 2900, 550))
}

pub fn take_down(player: TestClient, hall: Reply, name: Str) -> Reply {
  player.delete("{path_of(hall)}/panels/{name}")
}

pub fn build(player: TestClient, hall: Reply, number: Int, query: Str = "") -> Reply {
  player.post("{path_of(hall)}/rehearsals/{number}/build{query}", "")
}

pub fn panels_of(member: TestClient, hall: Reply, query: Str = "") -> Reply {
  member.get("{path_of(hall)}/panels{query}")
}

pub fn plan_of(member: TestClient, hall: Reply, query: Str = "") -> Reply {
  member.get("{path_of(hall)}/plan.svg{query}")
}

pub fn standings_of(member: TestClient, hall: Reply) -> Reply {
  member.get("{path_of(hall)}/standings")
}

// Each player's rank, name and contented seats.
pub fn ranking(standings: Reply) -> List<Text> {
  List.filled_by(standings.int_at("players.size"), i => {
    (rank, name) = (standings.int_at("players.{i}.rank"), standings.text_at("players.{i}.player"))
    "{rank} {name} {standings.int_at("players.{i}.contented_seats")}"
  })
}

pub fn is_final(member: TestClient, hall: Reply) -> Bool {
  standings_of(member, hall).json_at("is_final") == "true"
}

// Whether the reply has just these panels, in any order.
pub fn shows(reply: Reply, panels: [(Text, Panel)]) -> Bool {
  reply.status() == 200
    and json.decode<Map<Text, Panel>>(reply.json_at("panels")) == Map.of_pairs(panels)
}

pub fn concert(member: TestClient, hall: Reply, night: Int, rest: Str = "") -> Reply {
  member.get("{path_of(hall)}/concerts/{night}{rest}")
}

pub fn diary_of(member: TestClient, hall: Reply, rest: Str = "") -> Reply {
  member.get("{path_of(hall)}/rehearsals{rest}")
}

// Its number, its night, the moves needed and the rehearsals left.
pub fn booking(reply: Reply) -> List<Int> {
  expect reply.status() == 201
  ["number", "night", "moves_needed", "rehearsals_left"].map(it => reply.int_at(it))
}

// Gives a slow tracer time to play a rehearsal or two, and then reads the diary.
pub fn traced(player: TestClient, hall: Reply, rest: Str) -> Reply {
  wait(10s)
  diary_of(player, hall, rest)
}

// The contented seats and the complaints.
pub fn score(reply: Reply) -> (Int, Int) {
  (reply.int_at("score.contented_seats"), reply.int_at("score.complaints"))
}

// Which of the touring hall's first soloists it names, and which of two panels.
pub fn mentions(reply: Reply) -> List<Text> {
  words: List<Text> = ["soloist 1", "soloist 2", "soloist 3", "early", "later"]
  words.filter(word => reply.body.contains(word))
}

pub fn is_refused(reply: Reply, status: Int, code: Str, message: Str? = none) -> Bool {
  reply.status() == status
    and reply.text_at("error") == code
    and (message is none or message == reply.text_at("message"))
}
