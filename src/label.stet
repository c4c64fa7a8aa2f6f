// Yarn as it's sold: by the ball, with a label that gives its weight and length.
import ./grams { Grams }

pub type LabelGrams = Grams where 1 <= it <= 10_000
pub type LabelMeters = Int where 1 <= it <= 100_000

pub data Label { grams: LabelGrams, meters: LabelMeters }

pub fn Label.grams_per_meter(self) -> F64 { F64(@grams.units) / F64(100 * @meters) }

// The fewest balls that weigh at least this much.
pub fn Label.balls_for(self, grams: Grams) -> Int {
  claim result >= 0 and result * @grams.units >= grams.units
  claim result == 0 or (result - 1) * @grams.units < grams.units

  max(grams.units, 0).ceil_div(@grams.units)
}

// The fewest whole meters that weigh at least this much, or none if that's too many to state.
pub fn Label.meters_for(self, grams: Grams) -> Int? {
  claim if result is some(meters) {
    (meters - 1) * @grams.units < grams.units * @meters <= meters * @grams.units
  }

  claim if 0 <= grams <= 100_000_000_000 { result is not none }

  grams.units.mul_div(@meters, @grams.units, :ceiling)
}
