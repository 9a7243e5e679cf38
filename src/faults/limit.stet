// A fault limit: which values are out of range, and for how long they have to stay there.
pub module

import decoding/value { Value }

// A value that equals a bound is in range.
pub type Condition = above(Value) | below(Value) | outside(low: Value, high: Value)

// What a `fault` line says. A fault lasts longer than the duration.
pub data Limit { condition: Condition, duration: Duration }

// Returns how far out of range the value is, in a Value's units. It's 0 or less if it's in range.
pub fn Condition.excess(self, value: Value) -> i128 {
  match self {
    :above(high) => value.units - high.units
    :below(low) => low.units - value.units
    :outside(low, high) => max(value.units - high.units, low.units - value.units)
  }
}

// Peaks are chosen by `excess`, so a fault's peak is never milder than another of its values.
pub proof fn further_out_has_more_excess(condition: Condition, mild: Value, severe: Value) {
  claim if match condition {
    :above(_) => mild.units < severe.units
    :below(_) => severe.units < mild.units
    :outside(low, high) => low.units <= high.units
      and (high.units < mild.units < severe.units or severe.units < mild.units < low.units)
  } {
    condition.excess(mild) < condition.excess(severe)
  }
}

// Both sides of a range are measured alike, so a low and a high value compete fairly for the peak.
pub proof fn excess_is_distance_from_range(low: Value, high: Value, value: Value) {
  require low.units <= high.units
  claim if value.units > high.units {
    high.units + Condition.outside(low, high).excess(value) == value.units
  }

  claim if value.units < low.units {
    low.units - Condition.outside(low, high).excess(value) == value.units
  }
}

pub fn Condition.is_met_by(self, value: Value) -> Bool {
  claim result == match self {
    :above(high) => value.units > high.units
    :below(low) => value.units < low.units
    :outside(low, high) => not (low.units <= value.units <= high.units)
  }

  @excess(value) > 0
}

pub Condition is Shown {
  fn text(self) -> Text {
    match self {
      :above(high) => "above {high}"
      :below(low) => "below {low}"
      :outside(low, high) => "outside {low} to {high}"
    }
  }
}
