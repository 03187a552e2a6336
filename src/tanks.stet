// The routes by which engineers set a tank up.
import error
import json { Json }
import server/http { Created, Reply, Request, Response }
import server/verbs { Verbs }
import ./access { Engineer }
import ./state { database, Tank, TankName }

const max_tanks = 1_000

pub fn add_routes(edit router: http.Router<Text>) { router.write("POST /tanks", add_tank) }

data NewTank is Json { name: TankName }

fn add_tank(by: Engineer, request: Request, new: NewTank) -> Response {
  database.write(request, by.caller, (state, tx) => {
    if state.tanks.has(new.name) { fail error.conflict("A tank has that name.", code: "taken") }
    if state.tanks.size() >= max_tanks { fail error.conflict(code: "too_many_tanks") }
    state.tanks.insert(new.name, Tank { added_by: tx.user_id, added_at: tx.now })
    Created(new).respond()
  })
}
