// The routes by which operators submit plans, and anyone looks back at them.
import error
import format
import json { Json }
import server/http { Created, Reply, Request, Response }
import server/verbs { Verbs }
import ./access { AnyStaff, Operator }
import ./bookings { Booking }
import ./curves { Curve }
import ./planning
import ./readings { Reading }
import ./state { database, Plan, State }
import ./verdicts { Judgement }

pub fn add_routes(edit router: http.Router<Text>) {
  router.read("GET /tanks/:tank/plans", list_plans)
  router.read("GET /tanks/:tank/plans/:id", show_plan)
  router.with(http.Options { max_body: 1_000_000, cpu: 2s }, group => {
    group.write("POST /tanks/:tank/plans", submit)
  })
}

type SentCurve = Curve where it.size <= 10_000, "can't be more than 10,000"
data NewPlan is Json { points: SentCurve, replaces: Text? }

data PlanView is Json {
  id: Text,
  judgement: format.Flat<Judgement>,
  table_revision: Int,
  last_reading_at: Moment?,
  submitted_by: Text,
  submitted_at: Moment,
  // These two are always shown, though they may be null.
  replaces: Text??,
  booking: Booking??,
  points: List<Reading>? = none,
}

fn summary(state: State, tank: Str, id: Str, plan: Plan) -> PlanView {
  Plan { judgement, table_revision, last_reading_at, submitted_by, submitted_at, .. } = plan
  PlanView {
    id,
    judgement: format.Flat(judgement),
    table_revision,
    last_reading_at,
    submitted_by,
    submitted_at,
    replaces: some(plan.replaces),
    booking: some(state.bookings.latest(tank, id)),
  }
}

// A plan that's refused is saved too, so the status is 201 whatever the verdict.
fn submit(by: Operator, request: Request, tank: Str, new: NewPlan) -> Response {
  database.write(request, by.caller, (state, tx) => {
    plan = planning.make_plan(state, tank, new.points, tx.user_id, tx.now, new.replaces)
    id = tx.new_id()
    state.plans.insert((tank, id), plan)
    state.bookings.keep_sent(tank, id, new.points)
    Created(summary(state, tank, id, plan)).respond()
  })
}

fn show_plan(_: AnyStaff, request: Request, tank: Str, id: Str) -> PlanView {
  database.read(request, state => {
    plan = error.found(state.plans.get((tank, id)))
    PlanView { ..summary(state, tank, id, plan), points: plan.points }
  })
}

type PageSize = Int where 1 <= it <= 200
data Paging is http.Query { from: Text = "", limit: PageSize = 50 }
data PlanPage is Json { plans: List<PlanView>, next: Text? }

fn list_plans(_: AnyStaff, request: Request, tank: Str, paging: Paging) -> PlanPage {
  database.read(request, state => {
    state.check_tank(tank)
    newest_first = state.plans.all().under(tank).reversed()
    page = newest_first.page(
      paging.from,
      paging.limit,
      ((_, id), plan) => summary(state, tank, id, plan),
    )
    PlanPage { plans: page.items, next: page.next }
  })
}
