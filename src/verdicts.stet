// Judges a plan, by charging it just as the tank would be charged if it were followed.
import json { Json }
import time { Year }
import ./ledger { Allowance }
import ./life { LifeTable, Ppm }
import ./rainflow { Celsius, Count, Swing }

pub type Verdict = cleared | warned | refused  // from best to worst
pub Verdict is Json

// What a plan does in one calendar year, and the life that real readings have used in that year.
pub data PlannedYear { year: Year, allowance: Allowance, used_ppm: Ppm, planned: Count }

pub data YearVerdict is Json {
  year: Year,
  verdict: Verdict,
  allowance: Allowance,
  used_ppm: Ppm,
  cost_ppm: Ppm,
  reserved_ppm: Ppm = 0,  // what the schedule's other moves cost
}

pub data Judgement is Json {
  verdict: Verdict,
  cost_ppm: Ppm,
  largest_cycle_closed: Swing?,
  years: List<YearVerdict>,
}

pub spec fn YearVerdict.planned(self) -> Int { @cost_ppm.units + @reserved_ppm.units }

pub spec fn YearVerdict.is_over(self) -> Bool {
  @planned() > 0 and @used_ppm.units + @planned() > @allowance.life_ppm.units
}

// A year is refused just if the plan and the schedule spend beyond its allowance, and the plan just
// if some year is. It's cleared just if every year stays within its warning share.
pub spec fn Judgement.follows_allowances(self) -> Bool {
  (every year in @years { year.cost_ppm >= 0 and year.planned() >= 0 })
    and (every year in @years { (year.verdict is :refused) == year.is_over() })
    and (@verdict is :refused) == (any year in @years { year.is_over() })
    and (@verdict is :cleared) == every year in @years {
      100 * (year.used_ppm.units + year.planned())
        <= year.allowance.warn_at_percent * year.allowance.life_ppm.units
    }
}

pub fn first_refused(years: [YearVerdict]) -> Year? {
  years.first_where(judged => judged.verdict is :refused)?.year
}

// Of two refusals, the worse is the one that refuses an earlier year.
pub fn Judgement.is_worse_than(self, other: Judgement) -> Bool {
  if first_refused(@years) is some(year) and first_refused(other.years) is some(other_year) {
    return year < other_year
  }

  Int(@verdict) > Int(other.verdict)
}

fn verdict_for(allowance: Allowance, used: Ppm, cost: Ppm) -> Verdict {
  total = used + cost
  if total > allowance.life_ppm {
    // Even when the year is overspent, the tank has to be allowed to do something.
    return if cost > 0 { :refused } else { :warned }
  }

  if total * 100 > allowance.life_ppm * allowance.warn_at_percent { :warned } else { :cleared }
}

// `history` is all that the tank has really been through, and `years` are in order.
pub fn judge(life_table: LifeTable, history: Count, years: [PlannedYear]) -> Judgement {
  // Each year is charged what the plan adds to the wear of the real history and the plan together.
  claim every past: List<Celsius>, curves: List<List<Celsius>> {
    if history.is_count_of(past) and ledger.are_counts_of(years.map(year => year.planned), curves) {
      ledger.are_added_wear(life_table, past, curves, result.years.map(year => year.cost_ppm))
        and result.cost_ppm.units
          == life_table.wear_of(ledger.joined(past, curves)) - life_table.wear_of(past)
    }
  }

  claim result.follows_allowances()

  // It shows each year as it was given, with nothing reserved.
  claim result.years.size == years.size
  claim every at, year in years {
    judged = result.years[at]
    judged.year == year.year
      and judged.allowance == year.allowance
      and judged.used_ppm == year.used_ppm
      and judged.reserved_ppm == 0
  }

  // Callers have no lists of temperatures, so their proofs start from the costs of the counts.
  spec charges = result.years.map(year => year.cost_ppm)
  claim ledger.are_costs(life_table, history.open, years.map(year => year.planned), charges)
  claim result.cost_ppm.units == charges.sum(charged => charged.units)

  stretches = years.map(year => year.planned)
  costs = ledger.charge_each(life_table, history, stretches)
  outcomes = List.filled_by(years.size, at => {
    PlannedYear { year, allowance, used_ppm, .. } = years[at]
    verdict = verdict_for(allowance, used_ppm, costs[at])
    YearVerdict { year, verdict, allowance, used_ppm, cost_ppm: costs[at] }
  })

  Judgement {
    verdict: worst(outcomes),
    cost_ppm: costs.sum(),
    largest_cycle_closed: largest_cycle_closed(history, stretches),
    years: outcomes,
  }
}

// The same verdict, for a plan that makes only some of the moves that were judged. `stretches` has
// its own in each of the years, and `before` is the history with all the moves that come first.
pub fn Judgement.narrowed_to(
  self,
  life_table: LifeTable,
  before: Count,
  stretches: [Count],
) -> Judgement {
  require stretches.size == @years.size
  claim result.verdict == @verdict and result.years.size == @years.size
  claim every at, judged in @years {
    narrowed = result.years[at]
    narrowed.year == judged.year
      and narrowed.verdict == judged.verdict
      and narrowed.allowance == judged.allowance
      and narrowed.used_ppm == judged.used_ppm
      and narrowed.planned() == judged.planned()
  }

  claim if @follows_allowances() { result.follows_allowances() }

  spec charges = result.years.map(year => year.cost_ppm)
  claim ledger.are_costs(life_table, before.open, stretches, charges)
  claim result.cost_ppm.units == charges.sum(charged => charged.units)

  costs = ledger.charge_each(life_table, before, stretches)
  years = List.filled_by(@years.size, at => YearVerdict {
    ..@years[at],
    cost_ppm: costs[at],
    reserved_ppm: @years[at].cost_ppm + @years[at].reserved_ppm - costs[at],
  })

  Judgement {
    verdict: @verdict,
    cost_ppm: costs.sum(),
    largest_cycle_closed: largest_cycle_closed(before, stretches),
    years,
  }
}

fn worst(years: [YearVerdict]) -> Verdict {
  if years.any(year => year.verdict is :refused) { return :refused }
  if years.any(year => year.verdict is :warned) { :warned } else { :cleared }
}

fn largest_cycle_closed(history: Count, stretches: [Count]) -> Swing? {
  var count = history.only_open()
  for stretch in stretches { count.append(stretch) }
  count.closed.keys().max()
}
