// A number is coded as its difference from a prediction, so that most codes are small.
import ../formats { Value }
import ./entropy { Natural }

pub type Prediction =
  | lowest(Value)  // The slot's lowest value, for measurements.
  | last_in_slot   // For a counter that only one template has.
  | last_in_field  // For a clock or a counter that several templates have.

// The values that came before this one. Each is 0 at first, and literals don't count.
pub data Earlier { in_slot: Value, in_field: Value }

// This code says that the value is the slot's next literal.
pub const literal = 0

// The differences 0, -1, 1, -2… have the codes 1, 2, 3, 4…, except that none is negative when the
// prediction is the lowest value.
pub inline fn Prediction.code(self, value: Value, earlier: Earlier) -> Natural {
  require if self is :lowest(lowest) { lowest <= value }

  claim result != literal and @value(result, earlier) == value

  1 + match self {
    :lowest(lowest) => value - lowest
    :last_in_slot => zigzag(value - earlier.in_slot)
    :last_in_field => zigzag(value - earlier.in_field)
  }
}

// Returns none if the code stands for a number that's out of range.
pub inline fn Prediction.value(self, code: Natural, earlier: Earlier) -> Value? {
  require code != literal

  Value.of(match self {
    :lowest(lowest) => try lowest.checked_add(code - 1)
    :last_in_slot => earlier.in_slot + from_zigzag(code - 1)
    :last_in_field => earlier.in_field + from_zigzag(code - 1)
  })
}

pub inline fn zigzag(difference: Int) -> Int {
  require -(1 << 62) < difference < 1 << 62

  2 * difference.abs() - Int(difference < 0)
}

pub inline fn from_zigzag(code: Natural) -> Int {
  if code % 2 == 0 { code / 2 } else { -(code / 2) - 1 }
}
