// Slow, plain versions for tests to compare with. They call nothing of the program's.
import ./life { Band, LifeTable, Ppm }
import ./rainflow { Celsius, Degrees }

// Generated temperatures take only a few values, so that ties and plateaus are common.
pub type Level = Int where 0 <= it <= 7

pub fn celsius(level: Level) -> Celsius { Degrees(200 + 50 * level) }

fn peaks_and_valleys(history: [Celsius]) -> List<Degrees> {
  var points = List<Degrees>()
  for temperature in history {
    if points.last() != temperature { points.push(temperature) }
  }

  var turns = List<Degrees>()
  for at, point in points {
    is_end = at == 0 or at == points.size - 1
    if is_end or (points[at - 1] < point) == (points[at + 1] < point) { turns.push(point) }
  }

  turns
}

// The three-point method of ASTM E1049, 5.4.4, which sees a whole history at once. It gives a range
// for each half cycle, so two for a full one, smallest first.
pub fn astm_half_cycles(history: [Celsius]) -> List<Degrees> {
  var halves = List<Degrees>(), points = List<Degrees>()
  for point in peaks_and_valleys(history) {
    points.push(point)
    while points.size >= 3 {
      size = points.size
      x = (points[size - 1] - points[size - 2]).abs()
      y = (points[size - 2] - points[size - 3]).abs()
      if x < y { break }

      halves.push(y)
      if size == 3 {
        points.remove(0)  // Y holds the starting point, so it's only half a cycle.
      } else {
        halves.push(y)
        points.remove_range(size - 3, size - 1)
      }
    }
  }

  for at in 1..points.size { halves.push((points[at] - points[at - 1]).abs()) }
  halves.sorted()
}

pub const sample_table = LifeTable {
  bands: [
    Band { up_to: 50, life_ppm: 0 },
    Band { up_to: 100, life_ppm: 2 },
    Band { up_to: 200, life_ppm: 10 },
    Band { up_to: 300, life_ppm: 40 },
  ],
  beyond_ppm: 500,
}

// What half a cycle costs by the sample table.
fn half_price(swing: Degrees) -> Ppm {
  if swing > 300 {
    250
  } else if swing > 200 {
    20
  } else if swing > 100 {
    5
  } else if swing > 50 {
    1
  } else {
    0
  }
}

// What a whole history costs by the sample table.
pub fn astm_wear(history: [Celsius]) -> Ppm { astm_half_cycles(history).sum(half_price) }
