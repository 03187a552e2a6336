// One day's readings from one tank, in order of time however they arrived.
import json { Json }
import server/store
import ./rainflow { Celsius, Count }

part readings_proofs

pub data Reading is Json { at: Moment, celsius: Celsius }

// Two different temperatures were reported for one time.
pub data Disagreement { at: Moment }

pub type DayLog { pub readonly readings: List<Reading> = [] }
  claim every at in 1..@readings.size { @readings[at - 1].at < @readings[at].at }

pub DayLog is store.Row

pub fn DayLog.new() -> DayLog { DayLog {} }

// Adds the readings that it doesn't have yet, and returns how many those were.
pub fn DayLog.merge(edit self, arrived: [Reading]) -> Int {
  // No reading is lost, and none is made up.
  claim if succeeds {
    every reading in old @readings + arrived { @readings.has(reading) }
  }

  claim every reading in @readings { (old @readings + arrived).has(reading) }

  claim if succeeds {
    result == @readings.size - old @readings.size and result >= 0
  }

  claim if succeeds and result == 0 { @readings == old @readings }

  claim if fails { @readings == old @readings }
  claim if fails {
    any a in old @readings + arrived {
      any b in old @readings + arrived { a.at == b.at and a.celsius != b.celsius }
    }
  }

  in_order = (@readings + arrived).sorted_by(reading => reading.at)
  var merged = List<Reading>()
  for done, reading in in_order {
    // One reading is kept for each time, in order.
    invariant every at in 1..merged.size { merged[at - 1].at < merged[at].at }
    invariant if done == 0 { merged.is_empty() } else { merged.last() == in_order[done - 1] }
    invariant every seen in in_order[..done] { merged.has(seen) }

    // All that is kept was reported.
    invariant every kept in merged { in_order.has(kept) }

    if merged.last() is some(last) and last.at == reading.at {
      if last.celsius != reading.celsius { fail Disagreement { at: reading.at } }
    } else {
      merged.push(reading)
    }
  }

  proof nothing_is_dropped(@readings, merged)
  added = merged.size - @readings.size
  @readings = merged
  added
}

// Removes the readings from `first` through `last`, and returns them.
pub fn DayLog.remove(edit self, first: Moment, last: Moment) -> List<Reading> {
  claim result == (old @readings).filter(reading => first <= reading.at <= last)
  claim @readings == (old @readings).filter(reading => reading.at < first or last < reading.at)

  removed = @readings.filter(reading => first <= reading.at <= last)
  @readings.retain(reading => not (first <= reading.at <= last))
  removed
}

pub fn DayLog.count(self) -> Count {
  claim result.is_count_of(temperatures(@readings))

  count_of(@readings)
}

pub fn count_of(readings: [Reading]) -> Count {
  claim result.is_count_of(temperatures(readings))

  Count.of(readings.map(reading => reading.celsius))
}
