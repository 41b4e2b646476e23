// The calls that most scenes begin with.
import json
import server/scenarios { Reply, TestClient, anonymous, as_user }
import ./brief { Brief }
import ./layout { Panel }
import ./samples { small_brief }

pub fn sign_up(name: Str) -> TestClient {
  as_user(name).with_login(anonymous().post("/join", "name={name}&password={name}+password", :form))
}

pub fn log_in(name: Str) -> TestClient {
  as_user(name)
    .with_login(anonymous().post("/login", "name={name}&password={name}+password", :form))
}

pub fn set_hall(mentor: TestClient, brief: Brief = small_brief()) -> Reply {
  mentor.post("/halls", json.object().put("brief", brief).finish())
}

pub fn enter(player: TestClient, hall: Reply) -> Reply {
  player.post("/entries", json.object().put("invitation", hall.text_at("invitation")).finish())
}

pub fn remove(mentor: TestClient, hall: Reply, name: Str) -> Reply {
  mentor.delete("{path_of(hall)}/players/{name.percent_encode()}")
}

pub fn path_of(hall: Reply) -> Text { "/halls/{hall.text_at("id")}" }

pub fn rehearse(player: TestClient, hall: Reply, body: Str = `{}`) -> Reply {
  player.post("{path_of(hall)}/rehearsals", body)
}

pub fn trial_of(panels: [(Text, Panel)], night: Int? = none) -> Text {
  json.encode(Trial { night, panels: Map.of_pairs(panels) })
}

data Trial is json.Json { night: Int?, panels: Map<Text, Panel> }
