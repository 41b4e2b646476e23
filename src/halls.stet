// The routes by which a mentor sets a hall.
import json { Json }
import server/http { Created, Reply, Request, Response, SignedIn }
import server/verbs { Verbs }
import ./brief { Brief }
import ./state { Hall, database }

pub fn add_routes(edit router: http.Router<Text>) {
  router.with(http.Options { max_body: 256 << 10 }, group => group.write("POST /halls", create))
}

data NewHall is Json { brief: Brief }
data HallView is Json { id: Text, brief: Brief }

fn create(caller: SignedIn<Text>, request: Request, new: NewHall) -> Response {
  database.write(request, caller, (state, tx) => {
    id = tx.new_id()
    state.halls.insert(id, Hall { mentor: tx.user_id, brief: new.brief })
    Created(HallView { id, brief: new.brief }).respond()
  })
}
