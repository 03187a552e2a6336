// One day's readings from one tank, in order of time however they arrived.
import json { Json }
import server/store
import ./rainflow { Celsius, Count }

pub data Reading is Json { at: Moment, celsius: Celsius }

// Two different temperatures were reported for one time.
pub data Disagreement { at: Moment }

pub type DayLog { pub readonly readings: List<Reading> = [] }
pub DayLog is store.Row

pub fn DayLog.new() -> DayLog { DayLog {} }

// Adds the readings that it doesn't have yet, and returns how many those were.
pub fn DayLog.merge(edit self, arrived: [Reading]) -> Int {
  var merged = List<Reading>()
  for reading in (@readings + arrived).sorted_by(reading => reading.at) {
    if merged.last() is some(last) and last.at == reading.at {
      if last.celsius != reading.celsius { fail Disagreement { at: reading.at } }
    } else {
      merged.push(reading)
    }
  }

  added = merged.size - @readings.size
  @readings = merged
  added
}

// Removes the readings from `first` through `last`, and returns them.
pub fn DayLog.remove(edit self, first: Moment, last: Moment) -> List<Reading> {
  removed = @readings.filter(reading => first <= reading.at <= last)
  @readings.retain(reading => not (first <= reading.at <= last))
  removed
}

pub fn DayLog.count(self) -> Count { Count.of(@readings.map(reading => reading.celsius)) }
