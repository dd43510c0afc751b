// Codes the slots that hold numbers: it picks each one's format, and then its best prediction.
import ../fields { Field }
import ../formats { Format, Value }
import ../templates { Learned }
import ../tokens { Lines, Span }
import ./columns { Numbers }
import ./entropy { Natural }
import ./prediction { Earlier, Prediction }

// A slot whose values have been read. A value is none if it's one of the literals.
type Readings {
  format: Format,
  values: List<Value?> = [],
  literals: Lines = [],
  last_in_field: List<Value> = [],  // What the field's last value was, at each of the slot's.
}

fn read_slot(log: [u8], spans: [Span]) -> Readings? {
  var readings = Readings { format: try formats.choose_format(log, spans) }
  readings.values.reserve(spans.size)
  for span in spans {
    value = readings.format.read(span.of(log))
    if value is none { tokens.add_line(edit readings.literals, span.of(log)) }
    readings.values.push(value)
  }

  readings
}

// Returns a stream for each slot that holds numbers, and none for the others.
pub fn code_slots(log: [u8], learned: Learned, field_of: [Field]) -> List<Numbers?> {
  var slots = learned.slots.map(spans => read_slot(log, spans))

  // A field's values are spread over many slots, so only the lines give their order.
  bounds = templates.slot_bounds(learned.templates)
  var last_in_field = [Value(0); fields.max_fields]
  for number in learned.order {
    if number == templates.leftover { continue }
    for slot in bounds[number - 1]..bounds[number] {
      if edit slots[slot] is some(readings) {
        edit last = last_in_field[field_of[slot]]
        value = readings.values[readings.last_in_field.size]
        readings.last_in_field.push(last)
        last = value else last
      }
    }
  }

  List.filled_by(slots.size, slot => slots[slot].take().map(it => it.cheapest(field_of[slot])))
}

fn Readings.cheapest(self, field: Field) -> Numbers {
  var lowest: Value = formats.max_value
  for value in @values { lowest = min(lowest, value else lowest) }

  // A tie goes to the field, whose model has already learned from other slots.
  candidates = [Prediction.last_in_field, :lowest(lowest), :last_in_slot]
  best = candidates.min_by(candidate => @cost(candidate)) else never
  var codes = List<Natural>()
  codes.reserve(@values.size)
  @each_code(best, code => codes.push(code))
  Numbers { field, format: @format, prediction: best, codes, literals: @literals }
}

// Estimates the stream's size in bits.
fn Readings.cost(self, candidate: Prediction) -> Int {
  var bits = if candidate is :lowest(lowest) { u64(lowest.abs()).bit_width() } else { 0 }
  @each_code(candidate, code => { bits += u64(code).bit_width() })
  bits
}

inline fn Readings.each_code(self, candidate: Prediction, visit: fn(Natural)) {
  var in_slot: Value = 0
  for i, reading in @values {
    if reading is some(value) {
      visit(candidate.code(value, Earlier { in_slot, in_field: @last_in_field[i] }))
      in_slot = value
    } else {
      visit(prediction.literal)
    }
  }
}
