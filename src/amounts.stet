// Turns the model's estimates into the exact grams that knitters and designers are shown.
import ./grams { Grams }
import ./model { Range }

pub data Amounts { low: Grams, expected: Grams, high: Grams }

// Returns none for a range that's too large to state, which takes absurd weighings.
pub fn round_outward(range: Range) -> Amounts? {
  // Rounding never narrows a range.
  claim if result is some(amounts) {
    F64(amounts.low.units) <= range.low * 100.0 and F64(amounts.high.units) >= range.high * 100.0
  }

  claim if [range.low, range.expected, range.high].all(grams => 0.0 <= grams <= 1e12) {
    result is not none
  }

  Amounts {
    low: Grams.units(try (range.low * 100.0).floor().to_int()),
    expected: Grams.units(try (range.expected * 100.0).round().to_int()),
    high: Grams.units(try (range.high * 100.0).ceil().to_int()),
  }
}
