// The routes by which engineers set a tank up.
import error
import format
import json { Json }
import time { Year }
import server/http { Created, Reply, Request, Response }
import server/verbs { Verbs }
import ./access { AnyStaff, Engineer }
import ./ledger { Allowance, AllowedPpm, WholePercent }
import ./life { LifeTable }
import ./state { database, TableRevision, Tank, TankName, YearAllowance }

const max_tanks = 1_000

pub fn add_routes(edit router: http.Router<Text>) {
  router.write("POST /tanks", add_tank)
  router.write("PUT /tanks/:tank/table", set_table)
  router.read("GET /tanks/:tank/table", show_table)
  router.write("PUT /tanks/:tank/years/:year/allowance", set_allowance)
}

data NewTank is Json { name: TankName }

fn add_tank(by: Engineer, request: Request, new: NewTank) -> Response {
  database.write(request, by.caller, (state, tx) => {
    if state.tanks.has(new.name) { fail error.conflict("A tank has that name.", code: "taken") }
    if state.tanks.size() >= max_tanks { fail error.conflict(code: "too_many_tanks") }
    state.tanks.insert(new.name, Tank { added_by: tx.user_id, added_at: tx.now })
    Created(new).respond()
  })
}

data TableView is Json {
  revision: Int,
  life_table: format.Flat<LifeTable>,
  set_by: Text,
  set_at: Moment,
}

fn view_table(revision: Int, saved: TableRevision) -> TableView {
  TableView {
    revision,
    life_table: format.Flat(saved.life_table),
    set_by: saved.set_by,
    set_at: saved.set_at,
  }
}

fn set_table(by: Engineer, request: Request, tank: Str, life_table: LifeTable) -> Response {
  database.write(request, by.caller, (state, tx) => {
    state.check_tank(tank)
    revision = state.latest_revision(tank) + 1
    saved = TableRevision { life_table, set_by: tx.user_id, set_at: tx.now }
    state.tables.insert((tank, revision), saved)
    http.json_of(200, view_table(revision, saved))
  })
}

data WhichRevision is http.Query { revision: Int? }

fn show_table(_: AnyStaff, request: Request, tank: Str, wanted: WhichRevision) -> TableView {
  database.read(request, state => {
    revision = wanted.revision else state.latest_revision(tank)
    view_table(revision, error.found(state.tables.get((tank, revision))))
  })
}

data NewAllowance { life_ppm: AllowedPpm, warn_at_percent: WholePercent? }
NewAllowance is Json { null_is_none = false }

fn set_allowance(
  by: Engineer,
  request: Request,
  tank: Str,
  year: Year,
  new: NewAllowance,
) -> Response {
  database.write(request, by.caller, (state, tx) => {
    state.check_tank(tank)
    was = state.allowances.get((tank, year))?.allowance else Allowance { life_ppm: new.life_ppm }
    allowance = Allowance {
      life_ppm: new.life_ppm,
      warn_at_percent: new.warn_at_percent else was.warn_at_percent,
    }

    state.allowances.put((tank, year), YearAllowance {
      allowance,
      set_by: tx.user_id,
      set_at: tx.now,
    })

    http.json_of(200, allowance)
  })
}
