// What it means for the stored data to be valid, and for a plan's verdict to be fair.
part of state

import time { Year }
import ./readings { are_in_order }
import ./usage { used_in, wear }

// `life_table` is that revision of the tank's table, and there's no later one.
pub spec fn State.is_in_force(self, tank: Str, revision: Int, life_table: LifeTable) -> Bool {
  @tables.row((tank, revision))?.life_table == life_table and every later: Int {
    if later > revision { @tables.row((tank, later)) is none }
  }
}

// Other proofs start from this. It's true of a new store, and `rules` proves that it stays true.
pub spec fn State.is_valid(self) -> Bool { @history.is_in_step() and @revisions_have_no_gap() }

spec fn State.revisions_have_no_gap(self) -> Bool {
  every tank: Text, revision: Int {
    (@tables.row((tank, revision)) is not none) == (1 <= revision <= @tables.count_in(:under(tank)))
  }
}

pub proof fn new_state_is_valid() { claim State {}.is_valid() }

// The plan is judged by what the tank would be charged if all its real readings were followed by
// the plan's points, by its own table in force and its own allowance for each year.
pub spec fn State.is_fair(self, tank: Str, plan: Plan) -> Bool {
  life_table = @tables.row((tank, plan.table_revision))?.life_table else return false
  @is_in_force(tank, plan.table_revision, life_table)
    and @is_judgement_of(plan.judgement, tank, life_table, plan.points)
}

pub spec fn State.is_judgement_of(
  self,
  judgement: Judgement,
  tank: Str,
  life_table: LifeTable,
  points: [Reading],
) -> Bool {
  real = @history.all_readings(tank)
  followed = real + points
  years = judgement.years
  are_in_order(followed)
    and judgement.cost_ppm.units == wear(life_table, followed) - wear(life_table, real)
    and (every point in points {
      any judged in years { judged.year == usage.Unit.year.of(point) }
    })
    and (every judged in years {
      (any point in points { judged.year == usage.Unit.year.of(point) })
        and @allowances.row((tank, judged.year))?.allowance == judged.allowance
        and judged.used_ppm.units == used_in(life_table, real, :year, judged.year)
        and judged.used_ppm.units + judged.cost_ppm.units
          == used_in(life_table, followed, :year, judged.year)
    })
    and judgement.follows_allowances()
}

// If `points` were the tank's next readings, then by that table they would take no year past its
// allowance, or further past it, and spend nothing in a year that has none.
pub spec fn State.has_room_for(self, tank: Str, life_table: LifeTable, points: [Reading]) -> Bool {
  real = @history.all_readings(tank)
  every year: Year {
    used = used_in(life_table, real + points, :year, year)
    used == used_in(life_table, real, :year, year)
      or (@allowances.row((tank, year)) is some(saved) and used <= saved.allowance.life_ppm.units)
  }
}
