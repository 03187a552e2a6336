// The stored data, and the rules that every change to it has to pass.
import error
import server/saved_state { Tx }
import server/store
import ./access { Role }
import ./bookings as schedules { Bookings }
import ./history { History }
import ./ledger { Allowance }
import ./life { LifeTable }
import ./readings { Reading }
import ./verdicts { Judgement }

part state_proofs

// A tank's name is its key, and goes in paths as it is.
pub type TankName = Text where is_tank_name(it), "must be 1 to 40 of a-z, 0-9 and -"

fn is_tank_name(name: Str) -> Bool {
  1 <= name.size <= 40 and name.bytes.all(byte => byte is 'a'..='z' | '0'..='9' | '-')
}

pub data Tank { added_by: Text, added_at: Moment }

pub data TableRevision { life_table: LifeTable, set_by: Text, set_at: Moment }

pub data YearAllowance { allowance: Allowance, set_by: Text, set_at: Moment }

// A plan, with the verdict that it was given and what that was based on.
pub data Plan {
  points: List<Reading>,
  judgement: Judgement,
  table_revision: Int,
  last_reading_at: Moment?,
  submitted_by: Text,
  submitted_at: Moment,
  replaces: Text? = none,  // if it's a revision, the old plan's id
}

pub data PlanIndexes { replaces: store.Index<(Text, Text)> }  // by the old plan's key

pub PlanIndexes is store.Indexes<(Text, Text), Plan> {
  fn add_keys(edit self, key: (Text, Text), plan: Plan) {
    if plan.replaces is some(old_id) { @replaces.add((key.0, old_id)) }
  }
}

// Every key begins with a tank's name.
pub type State {
  pub tanks: store.Table<Text, Tank> = store.Table(),
  // A tank's revisions are numbered from 1, and the latest is in force.
  pub tables: store.Table<(Text, Int), TableRevision> = store.Table(),
  pub allowances: store.Table<(Text, Int), YearAllowance> = store.Table(),  // by year
  pub history: History = History(),
  pub plans: store.Table<(Text, Text), Plan, store.OnDisk, PlanIndexes> = store.Table(),  // by id
  pub bookings: Bookings = Bookings(),
}

pub State is store.Tables

pub const database = saved_state.Database<State>.new()

pub fn State.check_tank(self, tank: Str) {
  if not @tanks.has(tank) { fail error.not_found("No tank has that name.") }
}

pub fn State.check_plan(self, tank: Str, id: Str) {
  if not @plans.has((tank, id)) { fail error.not_found("That tank has no such plan.") }
}

pub fn State.check_replaceable(self, tank: Str, id: Str) {
  @check_plan(tank, id)
  if not @bookings.is_booked(tank, id) {
    fail error.conflict("The plan that this replaces isn't booked.", code: "not_booked")
  }
}

// If the plan isn't booked, this is the id of a revision of it that is, however many came between.
pub fn State.replacement(self, tank: Str, id: Str) -> Text? {
  if @bookings.is_booked(tank, id) { return none }
  var unvisited: List<Text> = [id]
  while unvisited.pop() is some(old_id) {
    for (_, revision) in @plans.all_with_key(it => it.replaces, (tank, old_id)).keys() {
      if @bookings.is_booked(tank, revision) { return revision }
      unvisited.push(revision)
    }
  }

  none
}

// This is 0 until the tank has a table.
pub fn State.latest_revision(self, tank: Str) -> Int { @tables.count_under(tank) }

pub fn State.table_in_force(self, tank: Str) -> LifeTable {
  claim if @is_valid() and succeeds { @is_in_force(tank, @tables.count_in(:under(tank)), result) }
  claim if @is_valid() {
    fails == every revision: Int { @tables.row((tank, revision)) is none }
  }

  saved = @tables.get((tank, @latest_revision(tank)))
    else fail error.conflict("An engineer has to give this tank a table first.", code: "no_table")
  saved.life_table
}

pub State is saved_state.Stored {
  keeps_members = true

  fn rules(before: State, after: State, edit tx: Tx) {
    State { tanks, tables, allowances, history, plans, bookings } = after
    is_engineer = tx.role >= Role.engineer.rank
    is_operator = tx.role >= Role.operator.rank

    tx.guard_rule(
      "only an engineer adds a tank, and it stays",
      tanks.all_changes(before.tanks, (_, was, _) => is_engineer and was is none),
    )

    tx.guard_rule(
      "only an engineer adds a revision of a table, and it stays",
      tables.all_changes(before.tables, (_, was, _) => is_engineer and was is none),
    )

    tx.guard_rule(
      "only an engineer changes an allowance",
      allowances.all_changes(before.allowances, (_, _, _) => is_engineer),
    )

    tx.guard_rule(
      "only an engineer or the tank's own sensor changes a history",
      is_engineer or history.only_changes(before.history, tank => access.is_sensor_of(tx, tank)),
    )

    tx.guard_rule(
      "only an engineer removes a reading, or puts one back",
      is_engineer or history.keeps_removals(before.history),
    )

    tx.guard_rule(
      "only an operator adds a plan, and its verdict stays",
      plans.all_changes(before.plans, (_, was, _) => is_operator and was is none),
    )

    tx.guard_rule(
      "only an operator sends a plan's points, and they stay",
      bookings.sent.all_changes(before.bookings.sent, (_, was, _) => is_operator and was is none),
    )

    tx.guard_rule(
      "only an operator books or withdraws a plan",
      bookings.entries.all_changes(before.bookings.entries, (_, _, _) => is_operator),
    )

    tx.guard_rule(
      "a replaced plan is neither booked nor withdrawn",
      bookings.entries.all_changes(before.bookings.entries, ((tank, id), _, _) => {
        before.replacement(tank, id) is none
      }),
    )

    spends_nothing =
      plans.size() == before.plans.size() or history.only_changes(before.history, _ => false)
    kept_spends_nothing = tx.keeps_rule("a plan spends nothing", spends_nothing)
    proved require kept_spends_nothing

    booking_is_free = bookings.entries.all_changes(before.bookings.entries, (_, _, _) => false)
      or history.only_changes(before.history, _ => false)
    kept_booking_is_free = tx.keeps_rule("booking and withdrawing spend nothing", booking_is_free)
    proved require kept_booking_is_free

    // Only the tests that break a rule on purpose skip this.
    if not tx.skips_proof {
      proved require if before.history.is_in_step() { history.is_in_step() }
      proved require if before.bookings.is_in_step() { bookings.is_in_step() }
      proved require if before.revisions_have_no_gap() { after.revisions_have_no_gap() }

      // Every plan that's saved was judged fairly, by the data as it was at that moment.
      proved require if before.is_valid() {
        every tank: Text, id: Text {
          if plans.row((tank, id)) is some(plan) and before.plans.row((tank, id)) is none {
            plan.submitted_at == tx.now and before.is_fair(tank, plan)
          }
        }
      }

      // No change books a plan and leaves its tank's schedule spending beyond an allowance. The
      // other ways of judging it are claimed by `add_to_schedule`, since a rule can't assume that
      // `with_year_ends` returns.
      proved require if before.is_valid() {
        every tank: Text, id: Text {
          if after.has_newly_booked(before, tank, id) {
            after.schedule_fits(tank, tx.now, :no_move)
          }
        }
      }

      // A change that books a revision finds the old plan booked, and withdraws it.
      proved require every tank: Text, id: Text {
        if after.has_newly_booked(before, tank, id)
            and plans.row((tank, id))?.replaces is some(old_id) {
          before.bookings.has_booked(tank, old_id) and bookings.has_replaced(tank, id, old_id)
        }
      }

      // Booking a plan changes no other of its tank's bookings. So nobody loses theirs to another
      // plan's revision, and one booking never gives way to two.
      proved require every tank: Text, id: Text, other: Text {
        if after.has_newly_booked(before, tank, id)
            and other != id
            and plans.row((tank, id))?.replaces != other {
          bookings.entries.row((tank, other)) == before.bookings.entries.row((tank, other))
        }
      }
    }
  }
}
