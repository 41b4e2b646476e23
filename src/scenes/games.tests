// Sets up the games that scenes begin with.
import server/scenarios { Reply, TestClient }
import ../brief { Brief }
import ./clients { enter, set_hall, sign_up }
import ../samples { small_brief, touring_brief }

// Returns a new hall that just these players have entered. Its first concert is a day away.
pub fn set_class(mentor: TestClient, players: [TestClient], brief: Brief = small_brief()) -> Reply {
  hall = set_hall(mentor, brief)
  for player in players { expect enter(player, hall).status() == 201 }
  hall
}

// Ann and Bo play in Mia's hall.
pub data Game { mia: TestClient, ann: TestClient, bo: TestClient, hall: Reply }

pub fn new_game(brief: Brief = small_brief()) -> Game {
  (mia, ann, bo) = (sign_up("mia"), sign_up("ann"), sign_up("bo"))
  Game { mia, ann, bo, hall: set_class(mia, [ann, bo], brief) }
}

pub fn rehearsal_game() -> Game { new_game(Brief { ..touring_brief(), rehearsals_per_day: 2 }) }
