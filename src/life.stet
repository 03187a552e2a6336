// The engineer's table, which converts a swing to the fatigue life that it uses.
import json { Json }
import ./rainflow { Celsius, Count, open_swings, Swing }

part life_proofs

// Millionths of a tank's whole life. It has one more place than a table may, so that half a cycle
// is exact and nothing is ever rounded.
pub type Ppm = Decimal(4)

pub type TablePpm = Decimal(3)

// What one full cycle uses. A swing that the steel survives N times uses 1,000,000 / N.
pub type CyclePpm = TablePpm where 0 <= it <= 1_000_000

// Covers the swings that are larger than the band before it covers, through `up_to`.
pub data Band is Json { up_to: Swing, life_ppm: CyclePpm }

pub type Bands = List<Band> where it.size <= 200, "can't be more than 200"

// `beyond_ppm` is for a swing that's larger than every band, so that none goes unpriced.
pub data LifeTable is Json { bands: Bands, beyond_ppm: CyclePpm }
  where rises(@bands, @beyond_ppm), "bands must rise, and a larger swing can't use less life"

fn rises(bands: [Band], beyond_ppm: CyclePpm) -> Bool {
  every later in 0..bands.size {
    bands[later].life_ppm <= beyond_ppm and every earlier in 0..later {
      bands[earlier].up_to < bands[later].up_to and bands[earlier].life_ppm <= bands[later].life_ppm
    }
  }
}

pub fn LifeTable.full_cycle(self, swing: Swing) -> CyclePpm {
  claim 10 * result.units == 2 * @half(swing)

  @bands.first_where(band => swing <= band.up_to)?.life_ppm else @beyond_ppm
}

pub fn LifeTable.half_cycle(self, swing: Swing) -> Ppm { Ppm.units(5 * @full_cycle(swing).units) }

// The life that a history has used: each closed cycle in full, and each open swing as half of one.
pub fn LifeTable.wear(self, count: Count) -> Ppm {
  claim result.units == @closed_price(count.closed.entry_list()) + @open_price(count.open)
  claim every history: List<Celsius> {
    if count.is_count_of(history) { result.units == @wear_of(history) }
  } by {
    count_has_the_wear(self, count, history)
  }

  @closed_wear(count) + @open_wear(count.open)
}

pub fn LifeTable.closed_wear(self, count: Count) -> Ppm {
  claim result.units == @closed_price(count.closed.entry_list())

  var total: Ppm = 0
  for swing, cycles in count.closed { total += @half_cycle(swing) * (2 * cycles) }
  total
}

pub fn LifeTable.open_wear(self, open: [Celsius]) -> Ppm {
  claim result.units == @open_price(open)

  var total: Ppm = 0
  for swing in open_swings(open) { total += @half_cycle(swing) }
  total
}
